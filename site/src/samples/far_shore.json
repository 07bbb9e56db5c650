{
  "title": "The Far Shore",
  "income": 8,
  "turns": 60,
  "long_wait": 10,
  "goal": 14,
  "eras": [
    {"name": "Landfall", "opens_at": 0},
    {"name": "Colony", "opens_at": 3},
    {"name": "Orbit", "opens_at": 5},
    {"name": "Starfaring", "opens_at": 14}
  ],
  "technologies": [
    {"id": 1, "name": "Hydroponics", "era": 0, "cost": 20, "bonus": 2, "needs": []},
    {"id": 2, "name": "Solar Farms", "era": 0, "cost": 24, "bonus": 3, "needs": []},
    {"id": 3, "name": "Rovers", "era": 0, "cost": 16, "bonus": 0, "needs": []},
    {"id": 4, "name": "Ore Drills", "era": 0, "cost": 30, "bonus": 1, "needs": [3]},
    {"id": 5, "name": "Field Labs", "era": 0, "cost": 40, "bonus": 4, "needs": [2]},
    {"id": 6, "name": "Gene Banks", "era": 1, "cost": 110, "bonus": 4, "needs": [1]},
    {"id": 7, "name": "Fusion", "era": 1, "cost": 150, "bonus": 10, "needs": [5]},
    {"id": 8, "name": "Foundries", "era": 1, "cost": 90, "bonus": 3, "needs": [4]},
    {"id": 9, "name": "Terraforming", "era": 2, "cost": 380, "bonus": 12, "needs": [6]},
    {"id": 10, "name": "Mirror Swarm", "era": 2, "cost": 300, "bonus": 18, "needs": [7]},
    {"id": 11, "name": "Shipyards", "era": 2, "cost": 220, "bonus": 2, "needs": [8]},
    {"id": 12, "name": "Weather Nets", "era": 2, "cost": 70, "bonus": 1, "needs": [3]},
    {"id": 13, "name": "Seed Ships", "era": 3, "cost": 600, "bonus": 10, "needs": [9, 11]},
    {"id": 14, "name": "Warp Gate", "era": 3, "cost": 900, "bonus": 0, "needs": [10, 11]}
  ]
}
