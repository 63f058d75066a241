{
  "name": "Brf Linden",
  "sessions": [
    {"hours": "07:00-12:00"},
    {"hours": "12:00-17:00", "days": ["monday", "tuesday", "wednesday", "thursday", "friday"]},
    {"hours": "12:00-17:00", "days": ["saturday", "sunday"], "popular": true},
    {"hours": "17:00-22:00", "days": ["monday", "tuesday", "wednesday", "thursday"], "popular": true},
    {"hours": "17:00-22:00", "days": ["friday", "saturday", "sunday"]}
  ],
  "closures": [
    {"dates": "2027-01-07", "hours": "12:00-24:00", "reason": "New dryer"},
    {"dates": "2027-06-25..2027-06-26", "reason": "Midsummer"},
    {"dates": "2027-10-04..2027-10-17", "reason": "Pipe work"},
    {"weeks": "even", "days": ["wednesday"], "hours": "07:00-09:00", "reason": "Cleaning"}
  ],
  "households": [
    {"name": "Andersson"},
    {"name": "Berg", "weeks": "odd"},
    {"name": "Chen", "weeks": "even"},
    {"name": "Dahl", "never": [{"days": ["sunday"]}]},
    {"name": "Ek", "never": [{"dates": "2027-07-05..2027-07-25"}]},
    {"name": "Farah"},
    {"name": "Gustafsson"},
    {"name": "Haddad"},
    {"name": "Lindqvist"},
    {"name": "Nyström"},
    {"name": "Virtanen"},
    {
      "name": "Åberg",
      "never": [
        {"days": ["monday", "tuesday", "wednesday", "thursday", "friday"], "hours": "07:00-17:00"}
      ]
    }
  ]
}
