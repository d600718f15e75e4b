{
  "school": "School",
  "pickup_order": ["Elm", "Farm", "Oak"],
  "running_costs": { "per_distance": 0.50 },
  "families": [
    { "name": "Ito", "stop": "Elm", "riders": 1 },
    { "name": "Diaz", "stop": "Oak", "riders": 2 },
    { "name": "Berg", "stop": "Farm", "riders": 1 }
  ],
  "roads": [
    { "from": "Elm", "to": "Farm", "distance": 8 },
    { "from": "Elm", "to": "Oak", "distance": 2 },
    { "from": "Farm", "to": "Oak", "distance": 6 },
    { "from": "Elm", "to": "School", "distance": 6, "toll": 1.00 },
    { "from": "Farm", "to": "School", "distance": 10, "toll": 1.00 },
    { "from": "Oak", "to": "School", "distance": 4, "toll": 1.00 }
  ],
  "runs": [
    { "label": "Mon", "driver": "Ito" },
    {
      "label": "Tue",
      "driver": "Berg",
      "pickup_order": ["Oak", "Elm"],
      "extras": [{ "family": "Diaz", "name": "Lunch", "cost": 4.10 }]
    },
    {
      "label": "Wed",
      "driver": "Diaz",
      "riders": { "Berg": 0 },
      "extras": [{ "family": "Berg", "name": "Snack", "cost": 2.00 }]
    }
  ],
  "payments": [{ "from": "Diaz", "to": "Ito", "amount": 5.00 }]
}
