{
  "judges": [
    {"name": "ann", "url": "http://127.0.0.1:8700/ann"},
    {"name": "bo", "url": "http://127.0.0.1:8700/bo"},
    {"name": "cy", "url": "http://127.0.0.1:8700/cy"},
    {"name": "di", "url": "http://127.0.0.1:8700/di"},
    {"name": "ed", "url": "http://127.0.0.1:8700/ed"}
  ]
}
