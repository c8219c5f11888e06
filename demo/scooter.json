{
  "screen": "dashboard",
  "services": [
    {"name": "storage", "after": [], "ready": "notify",
      "command": ["demo/service.py", "store=1.5"]},
    {"name": "can-bus", "after": [], "ready": "notify",
      "command": ["demo/service.py", "compute=0.1", "sleep=1.2"]},
    {"name": "battery", "after": ["can-bus"], "ready": "notify",
      "command": ["demo/service.py", "sleep=2.5"]},
    {"name": "maps", "after": ["storage"], "ready": "notify",
      "command": ["demo/service.py", "store=1", "compute=3.5"]},
    {"name": "gps", "after": ["maps"], "ready": "notify",
      "command": ["demo/service.py", "sleep=3"]},
    {"name": "telemetry", "after": ["storage"], "ready": "notify",
      "command": ["demo/service.py", "sleep=1", "compute=2"]},
    {"name": "dashboard", "after": ["battery", "gps"], "ready": "notify",
      "command": ["demo/service.py", "compute=0.8"]}
  ]
}
