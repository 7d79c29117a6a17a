{
  "audio_kbps": 64,
  "people": [
    {
      "name": "Ann", "tile": {"height": 180},
      "levels": [{"height": 180, "kbps": 150}, {"height": 360, "kbps": 500}]
    },
    {
      "name": "Bo", "role": "speaker", "tile": {"height": 360}, "needs_height": 360,
      "levels": [{"height": 180, "kbps": 150}, {"height": 360, "kbps": 500}]
    }
  ]
}
