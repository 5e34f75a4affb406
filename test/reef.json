{
  "well": { "diameter_mm": 300, "top_m": 5, "inlet_height_m": 2.75 },
  "inlets_mm": [30],
  "sea": { "mean_depth_m": 3, "tides": [{ "amplitude_m": 0.5, "period_h": 12 }] },
  "clogging": [{ "name": "slow", "mm_per_month": 0 }, { "name": "fast", "mm_per_month": 3 }],
  "logger": { "sample_every_s": 1, "samples_per_value": 2, "log_every_s": 3600 },
  "surge": { "height_m": 0.5, "duration_s": 600 },
  "limits": { "max_dry_percent": 40 }
}
