{
  "layouts": [
    {"name": "letters", "fields": [
      {"type": "factory", "codes": {"Marion": "M", "Clyde": "C"}},
      {"type": "year", "start": 1991, "codes": "A B C D E F G H J K"},
      {"type": "month", "codes": "A B C D E F G H J K L M"},
      {"type": "sequence", "width": 5}
    ]},
    {"name": "weekly", "fields": [
      {"type": "factory", "codes": {"Clyde": "C", "Ramos Arizpe": "R"}},
      {"type": "year_digits", "width": 1},
      {"type": "week"},
      {"type": "sequence", "width": 4}
    ]}
  ],
  "models": [
    {"name": "WM-410", "runs": [
      {"factory": "Marion", "layout": "letters", "from": "1993-06-01", "to": "2008-12-31"},
      {"factory": "Clyde", "layout": "letters", "from": "2001-01-01", "to": "2006-09-15"}
    ]},
    {"name": "WM-420", "runs": [
      {"factory": "Marion", "layout": "letters", "from": "2007-01-01", "to": "2012-12-31"}
    ]},
    {"name": "DW-77", "runs": [
      {"factory": "Clyde", "layout": "letters", "from": "2009-01-01", "to": "2012-06-30"},
      {"factory": "Clyde", "layout": "weekly", "from": "2012-04-01", "to": "2021-12-31"}
    ]},
    {"name": "RF-9", "runs": [
      {"factory": "Ramos Arizpe", "layout": "weekly", "from": "2014-01-01"}
    ]}
  ],
  "bulletins": [
    {"id": "SB-101", "title": "Replace the fill hose", "models": ["WM-410", "WM-420"]},
    {"id": "SB-204", "title": "Lid switch can overheat", "models": ["WM-410"],
      "factories": ["Marion"], "built_from": "2006-02-01", "built_to": "2008-12-31"},
    {"id": "SB-230", "title": "Tighten the drum bolts", "models": ["WM-420"],
      "built_from": "2010-01-01", "built_to": "2010-06-15"},
    {"id": "SB-318", "title": "Replace the power cord", "models": ["DW-77"],
      "built_from": "2016-01-01", "built_to": "2016-12-31",
      "sequence_from": 1600, "sequence_to": 2499}
  ]
}
