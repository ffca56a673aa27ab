{
  "town": "Ely",
  "year": 2027,
  "day": 6,
  "month": "June",
  "distance": 21.1,
  "entry_fee": 35,
  "director": "Raj Patel",
  "checklist_text": "[ ] Warn the bus company\n",
  "results_text": "",
  "sponsor": [],
  "station": [
    {"number": 1, "location": "Cutter Inn", "cups": 500},
    {"number": 2, "location": "Queen Adelaide", "cups": 450}
  ]
}
