{
  "sections": [
    {"name": "top wire", "fed_by": [], "controller": "127.0.0.1:7400", "timeout_ms": 500},
    {"name": "bottom wire", "fed_by": [], "controller": "127.0.0.1:7400", "timeout_ms": 500},
    {"name": "press", "fed_by": ["top wire", "bottom wire"], "controller": "127.0.0.1:7400", "timeout_ms": 500},
    {"name": "dryer", "fed_by": ["press"], "controller": "127.0.0.1:7400", "timeout_ms": 800},
    {"name": "reel", "fed_by": ["dryer"], "controller": "127.0.0.1:7400", "timeout_ms": 500}
  ],
  "groups": [
    {"name": "wet end", "sections": ["top wire", "bottom wire", "press"], "switch": "127.0.0.1:7400", "timeout_ms": 1000},
    {"name": "press and dryer", "sections": ["press", "dryer"], "switch": "127.0.0.1:7400", "timeout_ms": 1000}
  ]
}
