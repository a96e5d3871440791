{
  "turbines": [
    {"name": "WTG-01", "blade_type": "LM37", "tolerance": 60},
    {"name": "WTG-02", "blade_type": "LM37", "tolerance": 60},
    {"name": "WTG-03", "blade_type": "LM37", "tolerance": 60},
    {"name": "WTG-04", "blade_type": "LM37", "tolerance": 60},
    {"name": "WTG-05", "blade_type": "V44", "tolerance": 80},
    {"name": "WTG-06", "blade_type": "V44", "tolerance": 80}
  ],
  "blades": [
    {"serial": "L-1041", "blade_type": "LM37", "mass": 5812.0, "balance_point": 12.31, "now": {"rotor": {"turbine": "WTG-01", "position": "a"}}, "planned": {"rotor": {"turbine": "WTG-01", "position": "a"}}},
    {"serial": "L-1042", "blade_type": "LM37", "mass": 5820.5, "balance_point": 12.295, "now": {"rotor": {"turbine": "WTG-01", "position": "b"}}, "planned": {"rotor": {"turbine": "WTG-01", "position": "b"}}},
    {"serial": "L-1043", "blade_type": "LM37", "mass": 5806.0, "balance_point": 12.32, "now": {"rotor": {"turbine": "WTG-01", "position": "c"}}, "planned": {"rotor": {"turbine": "WTG-01", "position": "c"}}},
    {"serial": "L-1107", "blade_type": "LM37", "mass": 5871.0, "balance_point": 12.34, "now": {"rotor": {"turbine": "WTG-02", "position": "a"}}, "planned": {"rotor": {"turbine": "WTG-02", "position": "a"}}},
    {"serial": "L-1108", "blade_type": "LM37", "mass": 5866.5, "balance_point": 12.352, "now": {"rotor": {"turbine": "WTG-02", "position": "b"}}, "planned": {"rotor": {"turbine": "WTG-02", "position": "b"}}},
    {"serial": "L-1163", "blade_type": "LM37", "mass": 5790.0, "balance_point": 12.27, "now": {"rotor": {"turbine": "WTG-03", "position": "a"}}, "planned": {"rotor": {"turbine": "WTG-03", "position": "a"}}},
    {"serial": "L-1164", "blade_type": "LM37", "mass": 5795.5, "balance_point": 12.262, "now": {"rotor": {"turbine": "WTG-03", "position": "b"}}, "planned": {"rotor": {"turbine": "WTG-03", "position": "b"}}},
    {"serial": "L-1190", "blade_type": "LM37", "mass": 5842.0, "balance_point": 12.305, "now": {"rotor": {"turbine": "WTG-03", "position": "c"}}, "planned": {"rotor": {"turbine": "WTG-03", "position": "c"}}},
    {"serial": "L-1188", "blade_type": "LM37", "mass": 5838.0, "balance_point": 12.311, "now": {"rotor": {"turbine": "WTG-04", "position": "a"}}, "planned": {"rotor": {"turbine": "WTG-04", "position": "a"}}},
    {"serial": "L-1165", "blade_type": "LM37", "mass": 5788.0, "balance_point": 12.277, "now": {"rotor": {"turbine": "WTG-04", "position": "b"}}, "planned": {"rotor": {"turbine": "WTG-04", "position": "b"}}},
    {"serial": "L-1189", "blade_type": "LM37", "mass": 5845.5, "balance_point": 12.299, "now": {"rotor": {"turbine": "WTG-04", "position": "c"}}, "planned": {"rotor": {"turbine": "WTG-04", "position": "c"}}},
    {"serial": "V-2201", "blade_type": "V44", "mass": 7010.0, "balance_point": 13.905, "now": {"rotor": {"turbine": "WTG-05", "position": "a"}}, "planned": {"rotor": {"turbine": "WTG-05", "position": "a"}}},
    {"serial": "V-2202", "blade_type": "V44", "mass": 7004.5, "balance_point": 13.92, "now": {"rotor": {"turbine": "WTG-05", "position": "b"}}, "planned": {"rotor": {"turbine": "WTG-05", "position": "b"}}},
    {"serial": "V-2203", "blade_type": "V44", "mass": 7015.0, "balance_point": 13.898, "now": {"rotor": {"turbine": "WTG-05", "position": "c"}}, "planned": {"rotor": {"turbine": "WTG-05", "position": "c"}}},
    {"serial": "V-2310", "blade_type": "V44", "mass": 7052.0, "balance_point": 13.94, "now": {"rotor": {"turbine": "WTG-06", "position": "a"}}, "planned": {"rotor": {"turbine": "WTG-06", "position": "a"}}},
    {"serial": "L-0977", "blade_type": "LM37", "mass": 5860.0, "balance_point": 12.361, "now": "yard", "planned": "yard"},
    {"serial": "L-0981", "blade_type": "LM37", "mass": 5884.0, "balance_point": 12.338, "now": "yard", "planned": "yard"},
    {"serial": "L-0990", "blade_type": "LM37", "mass": 5801.5, "balance_point": 12.29, "now": "yard", "planned": "yard"},
    {"serial": "V-2118", "blade_type": "V44", "mass": 7048.5, "balance_point": 13.951, "now": "yard", "planned": "yard"},
    {"serial": "V-2119", "blade_type": "V44", "mass": 7061.0, "balance_point": 13.926, "now": "yard", "planned": "yard"},
    {"serial": "V-2140", "blade_type": "V44", "mass": 6990.0, "balance_point": 13.88, "now": "yard", "planned": "yard"},
    {"serial": "L-1109", "blade_type": "LM37", "mass": 5902.0, "balance_point": 12.41, "now": "shop", "planned": "shop"},
    {"serial": "V-2311", "blade_type": "V44", "mass": 7088.0, "balance_point": 13.99, "now": "shop", "planned": "shop"}
  ]
}
