{
  "currency": "USD",
  "terminals": {
    "North Quay": { "closed_weekdays": ["saturday", "sunday"], "closed_dates": ["2027-01-01"] }
  },
  "contracts": [
    {
      "id": "azure-general",
      "line": "Azure",
      "valid_from": "2026-01-01",
      "terms": {
        "free_time": {
          "separate": {
            "inside": {
              "free_days": 4,
              "tiers": [{ "from_day": 1, "rate": 75 }, { "from_day": 4, "rate": 150 }],
              "closed_days": "excused_in_free_time"
            },
            "outside": {
              "free_days": 3,
              "tiers": [{ "from_day": 1, "rate": 40 }, { "from_day": 3, "rate": 92.5 }]
            }
          }
        }
      }
    },
    {
      "id": "azure-acme",
      "line": "Azure",
      "customer": "Acme",
      "valid_from": "2026-07-01",
      "valid_to": "2027-06-30",
      "terms": {
        "gate_out_day": "outside",
        "free_time": {
          "shared": {
            "free_days": 10,
            "tiers": [{ "from_day": 1, "rate": 60 }, { "from_day": 6, "rate": 110 }],
            "closed_days": "counted"
          }
        }
      }
    }
  ],
  "movements": [
    {
      "container": "AZRU1000011", "line": "Azure", "customer": "Bolt", "terminal": "North Quay",
      "equipment": "40HC", "discharged": "2026-12-14", "gate_out": "2026-12-22", "returned": "2027-01-05"
    },
    {
      "container": "AZRU2000022", "line": "Azure", "customer": "Acme", "terminal": "North Quay",
      "equipment": "40HC", "discharged": "2026-12-24", "gate_out": "2026-12-30"
    },
    {
      "container": "AZRU3000033", "line": "Azure", "customer": "Bolt", "terminal": "North Quay",
      "equipment": "20DC", "discharged": "2026-12-23"
    }
  ],
  "holds": [{ "container": "AZRU3000033", "placed": "2026-12-28", "released": "2026-12-31" }],
  "refusals": [
    { "container": "AZRU1000011", "date": "2026-12-29" },
    { "container": "AZRU1000011", "date": "2026-12-30" }
  ]
}
