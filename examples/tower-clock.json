{
  "kinds": ["movement", "dial", "access"],
  "promises": [
    {
      "backer": "Heritage fund",
      "terms": {"type": "percentage", "percent": 50},
      "cap": 8000,
      "covers": {"treatments": ["repair"]}
    },
    {
      "backer": "Mrs Okafor",
      "terms": {"type": "fixed", "sum": 2000},
      "covers": {"kinds": ["dial"]}
    },
    {
      "backer": "Clock trust",
      "terms": {"type": "matching", "of": ["Mrs Okafor"], "percent": 100},
      "covers": {"except_kinds": ["access"]},
      "allows_changed_work": true
    },
    {
      "backer": "Town",
      "terms": {"type": "remainder"},
      "cap": 10000,
      "allows_rise": 500
    }
  ],
  "agreed_work": [
    {"name": "Wheels", "kind": "movement", "treatment": "repair", "cost": 6000},
    {"name": "Dial", "kind": "dial", "treatment": "repair", "cost": 5000},
    {"name": "Scaffolding", "kind": "access", "treatment": "other", "cost": 3000}
  ],
  "revised_work": [
    {"name": "Wheels", "kind": "movement", "treatment": "replacement", "cost": 9500},
    {"name": "Dial", "kind": "dial", "treatment": "repair", "cost": 5000},
    {"name": "Scaffolding", "kind": "access", "treatment": "other", "cost": 3600}
  ],
  "payments": [
    {"backer": "Heritage fund", "amount": 4000},
    {"backer": "Mrs Okafor", "amount": 2000},
    {"backer": "Town", "amount": 2500}
  ]
}
