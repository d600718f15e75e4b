{
  "driver": "Ito",
  "start": "Elm",
  "pickup_order": ["Elm", "Farm", "Oak"],
  "school": "School",
  "running_costs": { "per_distance": 0.50, "per_rider": 0.25 },
  "families": [
    { "name": "Ito", "stop": "Elm", "riders": 1 },
    { "name": "Diaz", "stop": "Oak", "riders": 2, "extras": [{ "name": "Lunch", "cost": 4.10 }] },
    { "name": "Berg", "stop": "Farm", "riders": 1 },
    { "name": "Shah", "stop": "Oak", "riders": 0 }
  ],
  "roads": [
    { "from": "Elm", "to": "Farm", "distance": 8 },
    { "from": "Elm", "to": "Oak", "distance": 2 },
    { "from": "Farm", "to": "Oak", "distance": 6 },
    { "from": "Elm", "to": "School", "distance": 6, "toll": 1.00 },
    { "from": "Farm", "to": "School", "distance": 10, "toll": 1.00 },
    { "from": "Oak", "to": "School", "distance": 4, "toll": 1.00 }
  ]
}
