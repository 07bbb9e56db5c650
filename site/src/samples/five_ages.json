{
  "title": "Five Ages",
  "income": 5,
  "turns": 90,
  "long_wait": 11,
  "goal": 19,
  "eras": [
    {"name": "Ancient", "opens_at": 0},
    {"name": "Classical", "opens_at": 3},
    {"name": "Medieval", "opens_at": 7},
    {"name": "Renaissance", "opens_at": 10},
    {"name": "Industrial", "opens_at": 15}
  ],
  "technologies": [
    {"id": 1, "name": "Pottery", "era": 0, "cost": 15, "bonus": 1, "needs": []},
    {"id": 2, "name": "Writing", "era": 0, "cost": 30, "bonus": 2, "needs": [1]},
    {"id": 3, "name": "Mining", "era": 0, "cost": 20, "bonus": 0, "needs": []},
    {"id": 4, "name": "Bronze Working", "era": 0, "cost": 35, "bonus": 1, "needs": [3]},
    {"id": 5, "name": "Sailing", "era": 0, "cost": 25, "bonus": 1, "needs": []},
    {"id": 6, "name": "The Wheel", "era": 0, "cost": 20, "bonus": 0, "needs": []},
    {"id": 7, "name": "Mathematics", "era": 1, "cost": 65, "bonus": 3, "needs": [2]},
    {"id": 8, "name": "Philosophy", "era": 1, "cost": 90, "bonus": 4, "needs": [2]},
    {"id": 9, "name": "Currency", "era": 1, "cost": 50, "bonus": 4, "needs": [4]},
    {"id": 10, "name": "Iron Working", "era": 1, "cost": 70, "bonus": 1, "needs": [4]},
    {"id": 11, "name": "War Elephants", "era": 1, "cost": 700, "bonus": 0, "needs": [6]},
    {"id": 12, "name": "Universities", "era": 2, "cost": 190, "bonus": 9, "needs": [7, 8]},
    {"id": 13, "name": "Guilds", "era": 2, "cost": 100, "bonus": 7, "needs": [9]},
    {"id": 14, "name": "Steel", "era": 2, "cost": 180, "bonus": 0, "needs": [10]},
    {"id": 15, "name": "Compass", "era": 2, "cost": 110, "bonus": 4, "needs": [5]},
    {"id": 16, "name": "Machinery", "era": 2, "cost": 150, "bonus": 3, "needs": [10, 6]},
    {"id": 17, "name": "Astronomy", "era": 3, "cost": 290, "bonus": 6, "needs": [12, 15]},
    {"id": 18, "name": "Banking", "era": 3, "cost": 190, "bonus": 14, "needs": [13]},
    {"id": 19, "name": "Gunpowder", "era": 3, "cost": 320, "bonus": 0, "needs": [14]},
    {"id": 20, "name": "Alchemy", "era": 3, "cost": 840, "bonus": 1, "needs": [12]},
    {"id": 21, "name": "Printing Press", "era": 3, "cost": 280, "bonus": 12, "needs": [16]},
    {"id": 22, "name": "Electricity", "era": 4, "cost": 540, "bonus": 20, "needs": [17]},
    {"id": 23, "name": "Factories", "era": 4, "cost": 420, "bonus": 14, "needs": [18]},
    {"id": 24, "name": "Steam Engine", "era": 4, "cost": 480, "bonus": 15, "needs": [19, 16]},
    {"id": 25, "name": "Railways", "era": 4, "cost": 680, "bonus": 8, "needs": [24]}
  ]
}
