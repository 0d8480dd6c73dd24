{
  "checks": [
    {
      "name": "Visual inspection",
      "minutes": 3.000,
      "power": "unpowered",
      "passes_if": "No bridged, missing or rotated parts under the microscope"
    },
    {
      "name": "3V3 to ground ohms",
      "minutes": 1.000,
      "power": "required",
      "passes_if": "More than 1 kΩ from TP2 to ground"
    },
    {
      "name": "Battery polarity",
      "minutes": 0.500,
      "power": "required",
      "passes_if": "The red wire goes to pin 1 of J2"
    },
    {
      "name": "Fuse continuity",
      "minutes": 1.000,
      "power": "unpowered",
      "passes_if": "F1 beeps"
    },
    {
      "name": "3V3 rail voltage",
      "minutes": 1.500,
      "power": "powered",
      "passes_if": "TP2 reads 3.2 to 3.4 V"
    },
    {
      "name": "Reset line",
      "minutes": 2.000,
      "power": "powered",
      "passes_if": "TP5 stays above 3 V"
    },
    {
      "name": "Crystal on the scope",
      "minutes": 6.000,
      "power": "powered",
      "passes_if": "A steady 16 MHz at pin 1 of Y1"
    },
    {
      "name": "Debugger connects",
      "minutes": 4.000,
      "power": "powered",
      "passes_if": "The probe reads the chip's ID"
    }
  ],
  "faults": [
    {
      "name": "Solder bridge at U1",
      "frequency": 9.000,
      "fix": "Wick the bridge and reflow U1",
      "passing": [
        "Battery polarity"
      ],
      "failing": [
        "Visual inspection",
        "3V3 to ground ohms",
        "3V3 rail voltage",
        "Reset line",
        "Crystal on the scope",
        "Debugger connects"
      ]
    },
    {
      "name": "Cracked capacitor C4",
      "frequency": 3.000,
      "fix": "Replace C4",
      "passing": [
        "Battery polarity"
      ],
      "failing": [
        "3V3 to ground ohms",
        "3V3 rail voltage",
        "Reset line",
        "Crystal on the scope",
        "Debugger connects"
      ]
    },
    {
      "name": "Battery wired backward",
      "frequency": 4.000,
      "fix": "Swap the pins in the plug, then test F1",
      "passing": [
        "Visual inspection",
        "3V3 to ground ohms"
      ],
      "failing": [
        "Battery polarity",
        "3V3 rail voltage",
        "Reset line",
        "Crystal on the scope",
        "Debugger connects"
      ]
    },
    {
      "name": "Blown fuse",
      "frequency": 3.000,
      "fix": "Replace F1",
      "passing": [
        "Visual inspection",
        "3V3 to ground ohms",
        "Battery polarity"
      ],
      "failing": [
        "Fuse continuity",
        "3V3 rail voltage",
        "Reset line",
        "Crystal on the scope",
        "Debugger connects"
      ]
    },
    {
      "name": "Dead regulator",
      "frequency": 6.000,
      "fix": "Replace U2",
      "passing": [
        "Visual inspection",
        "3V3 to ground ohms",
        "Battery polarity",
        "Fuse continuity"
      ],
      "failing": [
        "3V3 rail voltage",
        "Reset line",
        "Crystal on the scope",
        "Debugger connects"
      ]
    },
    {
      "name": "Reset button stuck",
      "frequency": 4.000,
      "fix": "Replace SW1",
      "passing": [
        "3V3 to ground ohms",
        "Battery polarity",
        "Fuse continuity",
        "3V3 rail voltage"
      ],
      "failing": [
        "Reset line",
        "Crystal on the scope",
        "Debugger connects"
      ]
    },
    {
      "name": "Crystal not starting",
      "frequency": 7.000,
      "fix": "Replace Y1 and its two capacitors",
      "passing": [
        "Visual inspection",
        "3V3 to ground ohms",
        "Battery polarity",
        "Fuse continuity",
        "3V3 rail voltage",
        "Reset line",
        "Debugger connects"
      ],
      "failing": [
        "Crystal on the scope"
      ]
    },
    {
      "name": "Blank flash",
      "frequency": 12.000,
      "fix": "Load the firmware again",
      "passing": [
        "Visual inspection",
        "3V3 to ground ohms",
        "Battery polarity",
        "Fuse continuity",
        "3V3 rail voltage",
        "Reset line",
        "Debugger connects"
      ],
      "failing": []
    },
    {
      "name": "Dead MCU",
      "frequency": 2.000,
      "fix": "Replace U1",
      "passing": [
        "Visual inspection",
        "3V3 to ground ohms",
        "Battery polarity",
        "Fuse continuity",
        "3V3 rail voltage"
      ],
      "failing": [
        "Crystal on the scope",
        "Debugger connects"
      ]
    }
  ],
  "tree": [
    "Battery polarity",
    null,
    "3V3 to ground ohms",
    "Visual inspection",
    null,
    null,
    "3V3 rail voltage",
    "Fuse continuity",
    null,
    null,
    "Reset line",
    "Visual inspection",
    null,
    null,
    "Debugger connects",
    null,
    "Crystal on the scope",
    null,
    null
  ]
}
