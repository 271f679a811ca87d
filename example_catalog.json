{
  "models": {
    "petrol-hatchback": {"faults": {
      "battery": 8, "alternator": 4, "starter": 4, "ground-strap": 2,
      "fuel-pump": 3, "fuel-injector": 2, "spark-plugs": 6, "ignition-coil": 5,
      "crank-sensor": 2, "vacuum-leak": 4, "thermostat": 3, "head-gasket": 1
    }, "repair_minutes": {
      "battery": 20, "alternator": 90, "starter": 100, "ground-strap": 25,
      "fuel-pump": 150, "fuel-injector": 120, "spark-plugs": 40, "ignition-coil": 30,
      "crank-sensor": 60, "vacuum-leak": 45, "thermostat": 75, "head-gasket": 600
    }},
    "diesel-van": {"faults": {
      "battery": 8, "alternator": 4, "starter": 5, "ground-strap": 2,
      "fuel-pump": 4, "fuel-injector": 6, "glow-plugs": 6, "crank-sensor": 2,
      "thermostat": 3, "head-gasket": 2
    }}
  },
  "symptoms": {
    "no-crank": {"given": {"battery": 80, "starter": 90, "ground-strap": 60, "alternator": 35}, "otherwise": 2},
    "cranks-no-start": {"given": {"fuel-pump": 75, "crank-sensor": 80, "glow-plugs": 60, "ignition-coil": 20, "fuel-injector": 20}, "otherwise": 3},
    "dim-lights": {"given": {"battery": 70, "alternator": 80, "ground-strap": 55}, "otherwise": 2},
    "rough-idle": {"given": {"spark-plugs": 80, "ignition-coil": 85, "vacuum-leak": 85, "fuel-injector": 80, "head-gasket": 40}, "otherwise": 4},
    "stalls": {"given": {"fuel-pump": 55, "crank-sensor": 65, "vacuum-leak": 40, "alternator": 20}, "otherwise": 4},
    "overheats": {"given": {"thermostat": 80, "head-gasket": 85}, "otherwise": 1},
    "white-smoke": {"given": {"head-gasket": 70, "glow-plugs": 55, "fuel-injector": 30}, "otherwise": 2}
  },
  "tests": {
    "battery-load": {"minutes": 5, "failure": {"given": {"battery": 95, "alternator": 30}, "otherwise": 3}},
    "charging-voltage": {"minutes": 5, "failure": {"given": {"alternator": 95, "ground-strap": 25}, "otherwise": 3}},
    "ground-drop": {"minutes": 10, "failure": {"given": {"ground-strap": 95}, "otherwise": 2}},
    "starter-draw": {"minutes": 15, "failure": {"given": {"starter": 92, "battery": 25, "ground-strap": 25}, "otherwise": 3}},
    "fuel-pressure": {"minutes": 20, "failure": {"given": {"fuel-pump": 95, "fuel-injector": 20}, "otherwise": 3}},
    "injector-balance": {"minutes": 40, "failure": {"given": {"fuel-injector": 92}, "otherwise": 4}},
    "spark-check": {"minutes": 10, "failure": {"given": {"ignition-coil": 92, "spark-plugs": 35, "crank-sensor": 70}, "otherwise": 2}},
    "plug-inspection": {"minutes": 20, "failure": {"given": {"spark-plugs": 95, "head-gasket": 35}, "otherwise": 5}},
    "glow-plug-resistance": {"minutes": 15, "failure": {"given": {"glow-plugs": 96}, "otherwise": 2}},
    "crank-signal": {"minutes": 15, "failure": {"given": {"crank-sensor": 90}, "otherwise": 2}},
    "smoke-test": {"minutes": 25, "failure": {"given": {"vacuum-leak": 95}, "otherwise": 3}},
    "warm-up-curve": {"minutes": 20, "failure": {"given": {"thermostat": 92, "head-gasket": 40}, "otherwise": 3}},
    "combustion-gas": {"minutes": 15, "failure": {"given": {"head-gasket": 90}, "otherwise": 2}}
  }
}
