{
  "models": {
    "van": {
      "faults": {"pump": 6, "filter": 3, "relay": 1},
      "repair_minutes": {"pump": 120, "filter": 20, "relay": 10}
    },
    "cab": {
      "faults": {"pump": 1, "filter": 6, "relay": 3},
      "repair_minutes": {"relay": 10, "filter": 20, "pump": 120}
    },
    "bus": {"faults": {"pump": 6, "filter": 3, "relay": 1}},
    "tram": {"faults": {"pump": 1000000, "filter": 3, "relay": 1}}
  },
  "symptoms": {"stalls": {"given": {"pump": 90}, "otherwise": 10}},
  "tests": {
    "pressure": {"minutes": 5, "failure": {"given": {"pump": 95, "filter": 5}, "otherwise": 5}},
    "click": {"minutes": 4, "failure": {"given": {"relay": 90}, "otherwise": 10}}
  }
}
