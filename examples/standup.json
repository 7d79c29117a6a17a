{
  "audio_kbps": 128,
  "people": [
    {
      "name": "Ann", "tile": {"height": 180},
      "levels": [{"height": 180, "kbps": 150}, {"height": 360, "kbps": 500}, {"height": 720, "kbps": 1500}]
    },
    {
      "name": "Bo", "role": "speaker", "tile": {"height": 360},
      "levels": [{"height": 180, "kbps": 150}, {"height": 360, "kbps": 500}, {"height": 720, "kbps": 1500}]
    },
    {
      "name": "Cy", "role": "screen", "tile": {"height": 1080},
      "levels": [{"height": 540, "kbps": 400}, {"height": 1080, "kbps": 2000}]
    },
    {
      "name": "Di", "tile": "hidden",
      "levels": [{"height": 180, "kbps": 150}, {"height": 360, "kbps": 500}, {"height": 720, "kbps": 1500}]
    }
  ]
}
