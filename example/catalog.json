{
  "models": [
    {"name": "WM-410", "runs": [
      {"factory": "Marion", "from": "1993-06-01", "to": "2008-12-31"},
      {"factory": "Clyde", "from": "2001-01-01", "to": "2006-09-15"}
    ]},
    {"name": "WM-420", "runs": [
      {"factory": "Marion", "from": "2007-01-01", "to": "2012-12-31"}
    ]}
  ]
}
