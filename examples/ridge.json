{
  "title": "Juniper Ridge",
  "margin_minutes": 30,
  "shift_minutes": 720,
  "shifts": 6,
  "fires": [{"x": 12, "y": 12}],
  "winds": [
    {"at": 0, "from": "west", "speed": 8},
    {"at": 900, "from": "southwest", "speed": 20},
    {"at": 2200, "from": "north", "speed": 10}
  ],
  "sectors": [
    {"name": "north", "northwest": {"x": 0, "y": 0}, "southeast": {"x": 47, "y": 14}, "crews": [
      {"name": "alpha", "pace": 300, "start": {"x": 31, "y": 2}},
      {"name": "bravo", "pace": 250, "start": {"x": 31, "y": 2}}
    ]},
    {"name": "south", "northwest": {"x": 0, "y": 15}, "southeast": {"x": 47, "y": 29}, "crews": [
      {"name": "charlie", "pace": 300, "start": {"x": 29, "y": 15}},
      {"name": "delta", "pace": 250, "start": {"x": 29, "y": 15}}
    ]}
  ],
  "vegetation": [
    "bbTTTTTTTbbb...bbbb.bbbTbbbb................_bTT",
    "bTTTTTTTTbb.........bb.bbb.b................_TTT",
    "TTTTTTTTbb............b........SS.........bb_TTT",
    "TTTTTTTTTbb.............bb...............bbb_TTT",
    "TTTTTTTTb................bb..b...........bbb_TTT",
    "TTTTTTbbb...............b.b...b........b.bbT_TTT",
    "TTTTTTbb................bbbbbbbb.......bbbbT_TTT",
    "TTTTTTb................bbTTbbbbbbbH..Hbb.bbb_TTT",
    "TTbTbb...............bbbbTTbbbbbbbbH.b..bbbb_TTb",
    "Tbbbbb................bbTTTbbbbbbbbbbb...H.._bbb",
    "bbbb................bbTTTTTbbbbbbbbbH......._..b",
    "bbb................bbTTTTTTbbbbbbbb...H....._..b",
    "...................bbTTTTTTbbbbbbH.........._...",
    "b.b..............b.bbTTTTTbbbbbb...H........_...",
    "..bbb............bbTbTTTTTbbbSb......H......_...",
    ".bbbbbbb.b.....b.bbbTTTTTTbbbS_______________..b",
    "..bbbbbbbbb..b.b.bbTTTTTTbbbbb......H......._bbb",
    "bbbbbTTTTbbbbb..bbbbbbTbTbbbb.....H......H.._.bb",
    "bbTTTTTTTbbbb...b.bbbbbbbbbbb.........H....._bTT",
    "bTTTTTTTTTbb..........bbbbbb..............bb_TTT",
    "TTTTTTTTTbbb.........b.bb..................b_TTT",
    "TTTTTTTTbbb..............b.......H.....H..bT_TTT",
    "TTTTTTTbbbb..............b..b......H.....bbT_TTT",
    "TTTTTTT~~~~~............b.b..............bbT_TTT",
    "TTTTT~~~~~~~~~.........b.bbbbbb.........bbbb_TTT",
    "TTTTT~~~~~~~~~.........bbbTbbbbbbbbb...bbbbT_TTT",
    "TTTTb~~~~~~~~~.........bbbTTTbbbbbbb...bbbbb_bTT",
    "bTbTbb.~~~~~.........bbbbbTTSSTTTbbb....bbb._bbb",
    "bbbb................bbbbbbTTTTTbTbb........._.b.",
    "bb.b................bbbbbbTTTTTbbb.........._..b"
  ],
  "heights": [
    [320,325,335,340,340,345,340,340,330,325,320,315,315,315,320,330,350,375,400,435,470,505,540,565,585,600,600,590,570,545,515,480,445,415,390,365,350,340,335,335,340,340,345,345,345,340,335,330],
    [320,330,335,340,340,340,335,330,325,320,310,305,305,305,315,325,345,365,395,425,460,495,525,555,575,590,595,585,570,550,520,485,455,425,400,380,365,355,345,345,345,345,345,345,340,340,330,325],
    [325,330,335,335,335,335,330,325,315,310,300,300,295,300,305,320,335,360,385,415,450,480,515,540,560,575,580,580,565,545,520,495,465,435,410,390,375,360,355,350,350,345,345,340,335,330,325,315],
    [320,330,330,330,330,325,320,310,305,295,290,290,290,290,300,315,330,350,375,405,435,465,495,520,545,560,565,565,560,540,520,495,470,445,420,400,385,370,360,355,350,345,340,335,330,320,310,305],
    [320,325,325,325,320,315,305,300,290,285,280,280,280,285,295,305,325,345,365,395,420,450,475,500,520,540,550,550,545,535,520,495,475,450,430,410,390,375,365,355,350,340,335,325,315,310,300,290],
    [315,315,315,315,310,300,295,285,280,275,270,270,270,280,290,300,320,335,360,380,405,430,455,480,500,520,530,535,535,525,515,500,480,455,435,415,400,385,370,355,345,335,325,315,305,295,285,280],
    [310,310,310,305,295,290,280,275,265,265,260,265,270,275,285,300,315,330,350,370,395,415,440,460,480,500,510,520,525,520,510,500,480,465,445,425,405,385,370,355,345,330,320,305,295,285,275,270],
    [305,305,300,295,285,280,270,265,260,255,255,260,265,275,285,300,315,330,345,365,385,405,425,445,465,480,495,510,515,515,510,500,485,470,450,430,410,390,375,355,340,325,310,295,285,275,265,260],
    [300,300,295,285,280,270,265,255,255,255,255,260,270,275,290,300,315,330,345,360,375,395,410,430,450,470,485,500,510,515,510,505,495,475,460,435,415,395,375,355,335,320,305,290,275,265,260,255],
    [300,295,290,280,270,265,260,255,255,255,260,265,275,285,295,305,315,330,340,355,370,385,405,425,445,465,480,500,510,515,515,510,500,485,465,445,420,400,375,355,335,315,300,285,270,265,255,255],
    [300,290,285,275,270,265,260,255,255,260,265,270,280,290,300,310,325,335,345,355,370,385,400,420,440,465,485,500,515,520,525,520,510,495,475,450,425,400,375,355,330,310,295,280,270,265,260,260],
    [300,290,285,275,270,265,260,260,265,270,275,285,290,300,310,320,330,340,350,360,370,385,405,425,445,465,490,505,520,530,535,530,515,500,480,455,430,400,375,350,330,310,295,280,270,265,265,265],
    [300,295,285,280,270,270,265,270,275,280,285,295,305,315,320,330,340,345,355,365,375,390,410,430,455,475,500,520,535,540,545,540,525,505,485,460,430,400,375,350,330,310,295,285,275,270,270,275],
    [300,295,285,280,275,275,275,280,285,290,300,310,320,325,335,340,345,355,360,370,385,400,420,440,465,490,515,530,545,555,555,545,530,510,485,460,430,400,375,350,325,310,295,285,280,280,280,285],
    [305,295,290,285,280,280,285,290,295,305,315,320,330,335,345,350,355,360,365,380,390,410,430,455,480,505,530,545,560,565,560,550,535,510,485,455,425,395,370,345,325,310,295,290,285,290,290,295],
    [305,295,290,290,290,290,295,300,310,315,325,335,340,345,350,355,360,365,375,385,400,420,445,470,495,520,545,560,570,575,570,555,535,510,480,450,420,390,365,340,320,310,300,295,295,295,300,310],
    [305,295,295,290,290,295,300,310,315,325,335,340,345,350,355,360,365,370,380,395,410,430,455,485,510,535,560,570,580,580,570,550,525,500,470,435,405,380,355,335,320,305,300,300,300,305,310,320],
    [300,295,295,295,295,300,310,315,325,335,340,345,350,355,355,360,365,375,385,400,420,445,470,500,525,550,570,580,585,575,565,540,515,485,455,420,395,365,345,325,315,305,300,300,305,310,315,325],
    [295,290,290,295,300,305,310,320,330,335,340,345,350,355,355,360,365,375,390,405,430,455,485,510,540,560,575,585,580,570,555,530,500,470,435,405,375,350,330,315,305,300,300,300,305,315,320,330],
    [290,285,290,295,300,305,315,325,330,335,340,345,345,350,350,355,365,375,390,410,440,465,495,525,550,565,580,580,575,560,540,510,480,445,415,385,355,335,320,305,300,295,295,300,310,315,320,330],
    [280,280,285,290,300,305,315,320,330,335,335,340,340,345,345,350,360,375,395,420,445,475,505,530,555,570,575,575,565,545,520,490,455,420,390,360,340,320,305,295,290,290,295,300,305,315,320,325],
    [275,275,280,290,295,305,315,320,325,330,330,330,335,335,340,345,360,375,395,425,455,485,510,540,555,570,570,565,550,525,495,465,430,400,370,340,320,305,290,285,285,285,290,300,305,315,320,320],
    [270,275,280,285,295,305,310,315,320,320,325,325,325,330,335,345,355,375,400,430,460,490,520,540,560,565,565,550,530,505,475,440,405,375,345,320,305,290,280,280,280,285,290,295,305,310,315,315],
    [265,270,280,285,295,300,310,310,315,315,315,315,315,320,330,340,355,380,405,435,470,500,525,545,560,560,555,540,515,485,450,415,385,355,325,305,290,280,275,275,275,280,290,295,300,305,310,310],
    [265,270,280,285,295,300,305,310,310,310,310,310,310,315,325,340,360,385,415,445,475,505,530,550,555,555,545,525,500,465,430,395,365,335,310,295,280,275,270,270,275,280,290,295,300,305,305,305],
    [265,275,280,290,295,300,305,305,305,305,305,305,305,310,325,340,360,390,420,455,485,515,540,550,555,550,535,515,485,450,415,380,350,325,300,285,275,270,270,275,280,285,290,295,300,305,300,300],
    [270,280,290,295,300,305,305,305,305,300,300,300,305,310,325,345,370,400,430,465,495,525,545,555,560,550,530,505,475,440,405,370,340,315,295,285,275,270,275,280,285,290,295,300,305,305,300,295],
    [280,290,295,300,305,305,305,305,300,300,295,300,300,310,330,350,375,410,445,480,510,535,555,565,560,550,530,500,470,435,395,365,335,315,295,285,280,280,280,285,290,300,300,305,305,305,300,295],
    [290,300,305,310,310,310,310,305,300,300,295,300,305,315,335,360,385,420,455,490,520,545,565,570,565,555,530,500,465,430,395,365,335,315,300,290,290,290,290,295,300,305,310,310,310,305,300,295],
    [305,310,315,320,320,315,310,305,305,300,300,300,310,320,340,365,395,430,465,500,535,555,570,575,570,555,530,500,465,430,400,365,340,320,310,300,300,300,305,310,315,315,320,315,315,310,300,295]
  ]
}
