{
  "processes": [
    {"name": "coolant", "command": ["./stand-in", "4"], "depends_on": [], "max_restarts": 1},
    {"name": "dust", "command": ["./stand-in"], "depends_on": []},
    {"name": "saw", "command": ["./stand-in"], "depends_on": ["coolant", "dust"], "grace_period": 1}
  ]
}
