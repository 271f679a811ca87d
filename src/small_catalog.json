{
  "models": {
    "van": {"faults": {"battery": 2, "starter": 1, "pump": 1}},
    "cart": {"faults": {"battery": 1, "motor": 1}},
    "truck": {
      "faults": {"battery": 2, "starter": 1, "pump": 3, "motor": 1},
      "repair_minutes": {"motor": 15, "pump": 240, "starter": 60, "battery": 120}
    }
  },
  "symptoms": {
    "clicks": {"given": {"battery": 40, "starter": 80}, "otherwise": 10},
    "dim": {"given": {"battery": 90, "motor": 10}, "otherwise": 10}
  },
  "tests": {
    "volts": {"minutes": 5, "failure": {"given": {"battery": 90}, "otherwise": 10}},
    "draw": {"minutes": 10, "failure": {"given": {"starter": 90}, "otherwise": 10}},
    "pressure": {"minutes": 30, "failure": {"given": {"pump": 99}, "otherwise": 1}}
  }
}
