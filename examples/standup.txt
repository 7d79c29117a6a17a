0 to 127 kbps: the old formula sends more than is left after audio
  Ann  old: 720p at 1500   ladder: no video
  Bo   old: 720p at 1500   ladder: no video
  Cy   old: 1080p at 2000  ladder: no video
528 to 577 kbps: the old formula gives someone less than the ladder does
  Cy  old: no video  ladder: 540p at 400
578 to 677 kbps: the old formula gives someone less than the ladder does
  Ann  old: 180p at 150  ladder: no video
  Bo   old: 180p at 150  ladder: no video
  Cy   old: no video     ladder: 540p at 400
678 to 827 kbps: the old formula gives someone less than the ladder does
  Ann  old: 180p at 150  ladder: no video
  Cy   old: no video     ladder: 540p at 400
828 to 1327 kbps: the old formula gives someone less than the ladder does
  Cy  old: no video  ladder: 540p at 400
1628 to 2427 kbps: the old formula does better, with bandwidth that the ladder leaves unused
  Ann  old: 360p at 500  ladder: 180p at 150
  Bo   old: 360p at 500  ladder: 180p at 150
2428 to 2777 kbps: the old formula gives someone less than the ladder does
  Ann  old: 360p at 500  ladder: 180p at 150
  Bo   old: 360p at 500  ladder: 180p at 150
  Cy   old: 540p at 400  ladder: 1080p at 2000
2778 to 4627 kbps: the old formula gives someone less than the ladder does
  Ann  old: 360p at 500  ladder: 180p at 150
  Cy   old: 540p at 400  ladder: 1080p at 2000
4628 to 6127 kbps: the old formula gives someone less than the ladder does
  Ann  old: 720p at 1500  ladder: 180p at 150
  Bo   old: 720p at 1500  ladder: 360p at 500
  Cy   old: 540p at 400   ladder: 1080p at 2000
6128 kbps and up: the old formula sends more than a tile can show
  Ann  old: 720p at 1500  ladder: 180p at 150
  Bo   old: 720p at 1500  ladder: 360p at 500
The selections differ in 10 ranges, and the old formula chooses poorly in 9.
