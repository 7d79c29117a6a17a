{
  "audio_kbps": 128,
  "people": [
    {
      "name": "Ann", "tile": {"height": 180},
      "levels": [{"height": 180, "kbps": 150}, {"height": 360, "kbps": 500}, {"height": 720, "kbps": 1500}]
    },
    {
      "name": "Sign", "tile": {"height": 360}, "needs_height": 360,
      "levels": [{"height": 180, "kbps": 150}, {"height": 360, "kbps": 500}, {"height": 720, "kbps": 1500}]
    },
    {
      "name": "Bo", "role": "speaker", "tile": {"height": 720},
      "levels": [{"height": 180, "kbps": 150}, {"height": 360, "kbps": 500}, {"height": 720, "kbps": 1500}]
    },
    {
      "name": "Slides", "role": "screen", "tile": {"height": 1080}, "needs_height": 720,
      "levels": [{"height": 360, "kbps": 200}, {"height": 720, "kbps": 800}, {"height": 1080, "kbps": 2000}]
    },
    {
      "name": "Di", "tile": {"height": 360},
      "levels": [{"height": 180, "kbps": 150}, {"height": 360, "kbps": 500}, {"height": 720, "kbps": 1500}]
    }
  ]
}
