{
  "well": { "diameter_mm": 300, "top_m": 6.0, "inlet_height_m": 1.4 },
  "inlets_mm": [20, 25],
  "sea": {
    "mean_depth_m": 3.0,
    "tides": [
      { "name": "M2", "amplitude_m": 0.56, "period_h": 12.4206 },
      { "name": "S2", "amplitude_m": 0.22, "period_h": 12.0, "phase_deg": 20 }
    ],
    "swell": [{ "height_m": 0.4, "period_s": 13 }]
  },
  "clogging": [{ "name": "cool", "mm_per_month": 0.8 }, { "name": "warm", "mm_per_month": 1.6 }],
  "logger": { "sample_every_s": 1, "samples_per_value": 181, "log_every_s": 360 },
  "surge": { "height_m": 0.5, "duration_s": 600 },
  "seasons": [
    {
      "name": "cyclones",
      "starts": "11-01",
      "clogging": "warm",
      "swell": [{ "height_m": 1.8, "period_s": 15 }]
    },
    { "name": "trades", "starts": "05-01", "clogging": "cool" }
  ],
  "trial_hours": 13
}
