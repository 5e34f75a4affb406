{
  "well": {
    "diameter_mm": 300,
    "top_m": 6.0,
    "inlet_height_m": 1.2,
    "discharge_coefficient": 0.6,
    "drawdown_coefficient": 0.5
  },
  "inlets_mm": [10, 15, 20, 25, 30, 40, 60],
  "sea": {
    "mean_depth_m": 3.0,
    "tides": [
      { "name": "M2", "amplitude_m": 0.56, "period_h": 12.4206 },
      { "name": "S2", "amplitude_m": 0.22, "period_h": 12.0, "phase_deg": 20 },
      { "name": "K1", "amplitude_m": 0.08, "period_h": 23.9345, "phase_deg": 50 },
      { "name": "O1", "amplitude_m": 0.05, "period_h": 25.8193, "phase_deg": 30 }
    ],
    "swell": [
      { "height_m": 0.5, "period_s": 13.3 },
      { "height_m": 0.2, "period_s": 7.7 }
    ],
    "current": { "steady_m_s": 0.2, "tidal_m_s": 0.6 }
  },
  "clogging": [
    { "name": "cool season", "mm_per_month": 0.8 },
    { "name": "warm season", "mm_per_month": 1.6 }
  ],
  "seasons": [
    {
      "name": "cyclones",
      "starts": "11-01",
      "clogging": "warm season",
      "swell": [{ "height_m": 1.6, "period_s": 15 }]
    },
    { "name": "trade winds", "starts": "05-01", "clogging": "cool season" }
  ],
  "logger": { "sample_every_s": 1, "samples_per_value": 181, "log_every_s": 360 },
  "surge": { "height_m": 0.5, "duration_s": 600 },
  "limits": {
    "min_surge_percent": 80,
    "max_lag_s": 120,
    "min_cleaning_days": 30,
    "max_cleaning_days": 365,
    "max_dry_percent": 5
  },
  "trial_hours": 25
}
