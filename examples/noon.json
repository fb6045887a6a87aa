{
  "now": "12:00",
  "day_ends": "01:00+1",
  "grounded": [{"aircraft": "G-ALFA", "until": "16:30"}],
  "airports": [
    {"code": "LHR", "curfews": [{"from": "23:30", "to": "06:00"}]},
    {"code": "ZRH", "curfews": [{"from": "22:00", "to": "05:00"}]},
    {"code": "AMS"},
    {"code": "DUB"},
    {"code": "EDI"}
  ],
  "aircraft": [
    {"tail": "G-ALFA", "type": "A320", "seats": 180, "turnaround": 40, "starts_at": "EDI"},
    {"tail": "G-BRAV", "type": "A320", "seats": 180, "turnaround": 40, "starts_at": "DUB"},
    {"tail": "G-CHAR", "type": "A320", "seats": 168, "turnaround": 35, "starts_at": "LHR"}
  ],
  "maintenance": [{"aircraft": "G-CHAR", "airport": "LHR", "from": "21:00", "to": "04:00+1"}],
  "flights": [
    {"id": "XA10", "aircraft": "G-ALFA", "from": "EDI", "to": "LHR", "departs": "10:00", "arrives": "11:25", "passengers": 150, "departed": "10:05"},
    {"id": "XA11", "aircraft": "G-ALFA", "from": "LHR", "to": "AMS", "departs": "12:30", "arrives": "13:45", "passengers": 162},
    {"id": "XA12", "aircraft": "G-ALFA", "from": "AMS", "to": "LHR", "departs": "14:30", "arrives": "15:45", "passengers": 148},
    {"id": "XA13", "aircraft": "G-ALFA", "from": "LHR", "to": "ZRH", "departs": "17:30", "arrives": "19:10", "passengers": 171},
    {"id": "XA20", "aircraft": "G-BRAV", "from": "DUB", "to": "LHR", "departs": "11:15", "arrives": "12:35", "passengers": 133, "departed": "11:15", "lands": "12:30"},
    {"id": "XA21", "aircraft": "G-BRAV", "from": "LHR", "to": "EDI", "departs": "15:30", "arrives": "16:50", "passengers": 96},
    {"id": "XA22", "aircraft": "G-BRAV", "from": "EDI", "to": "LHR", "departs": "17:40", "arrives": "19:05", "passengers": 104},
    {"id": "XA23", "aircraft": "G-BRAV", "from": "LHR", "to": "DUB", "departs": "20:15", "arrives": "21:35", "passengers": 140},
    {"id": "XA31", "aircraft": "G-CHAR", "from": "LHR", "to": "DUB", "departs": "13:30", "arrives": "14:50", "passengers": 41},
    {"id": "XA32", "aircraft": "G-CHAR", "from": "DUB", "to": "LHR", "departs": "15:30", "arrives": "16:50", "passengers": 37}
  ]
}
