{
  "headline": "Online sales overtook our stores this year",
  "short_headline": "Online overtakes stores",
  "source": "Source: Northwind accounts, 2026",
  "notes": ["Monthly sales, net of returns.", "December figures are provisional."],
  "prefix": "$",
  "categories": ["Jan", "Feb", "Mar", "Apr", "May", "Jun", "Jul", "Aug", "Sep", "Oct", "Nov", "Dec"],
  "series": [
    {"name": "Online",
     "values": [412000, 438500, 501200, 547800, 603500, 668000, 702400, 781900, 871200, 986000, 1152300, 1284500]},
    {"name": "Stores",
     "values": [905000, 872400, 931000, 948000, 972600, 955100, 917400, 894000, 908800, 921500, 940200, 962300]},
    {"name": "Wholesale",
     "values": [210000, 224000, 232000, 219500, 241000, 251000, 238000, 246500, 262000, 255000, 249000, 240000]}
  ],
  "comparison": [{"series": "Online", "category": "Dec"}, {"series": "Stores", "category": "Dec"}],
  "min_text": 10,
  "sizes": [
    {"name": "poster", "width": 1600, "height": 2400, "min_text": 24,
     "reserved": [{"x": 1250, "y": 2180, "width": 270, "height": 140}]},
    {"name": "story", "width": 1080, "height": 1920, "min_text": 28,
     "reserved": [{"x": 0, "y": 0, "width": 1080, "height": 220}, {"x": 390, "y": 1700, "width": 300, "height": 140}]},
    {"name": "phone", "width": 390, "height": 844, "min_text": 12,
     "reserved": [{"x": 135, "y": 760, "width": 120, "height": 56}]},
    {"name": "half-page", "width": 300, "height": 600,
     "reserved": [{"x": 200, "y": 548, "width": 88, "height": 40}]},
    {"name": "wide-skyscraper", "width": 160, "height": 600,
     "reserved": [{"x": 30, "y": 540, "width": 100, "height": 48}]},
    {"name": "skyscraper", "width": 120, "height": 600,
     "reserved": [{"x": 15, "y": 12, "width": 90, "height": 44}]},
    {"name": "square-post", "width": 1080, "height": 1080, "min_text": 22,
     "reserved": [{"x": 860, "y": 60, "width": 160, "height": 160}]},
    {"name": "slide", "width": 1920, "height": 1080, "min_text": 22,
     "reserved": [{"x": 1640, "y": 60, "width": 220, "height": 100}]},
    {"name": "link-preview", "width": 1200, "height": 628, "min_text": 18,
     "reserved": [{"x": 1030, "y": 540, "width": 140, "height": 60}]},
    {"name": "phone-landscape", "width": 844, "height": 390, "min_text": 12,
     "reserved": [{"x": 734, "y": 20, "width": 90, "height": 40}]},
    {"name": "large-rectangle", "width": 336, "height": 280,
     "reserved": [{"x": 272, "y": 12, "width": 52, "height": 32}]},
    {"name": "medium-rectangle", "width": 300, "height": 250,
     "reserved": [{"x": 240, "y": 12, "width": 48, "height": 32}]},
    {"name": "small-square", "width": 200, "height": 200,
     "reserved": [{"x": 160, "y": 8, "width": 32, "height": 32}]},
    {"name": "button", "width": 125, "height": 125},
    {"name": "billboard", "width": 970, "height": 250,
     "reserved": [{"x": 14, "y": 130, "width": 110, "height": 50}]},
    {"name": "leaderboard", "width": 728, "height": 90,
     "reserved": [{"x": 640, "y": 15, "width": 80, "height": 60}]},
    {"name": "banner", "width": 468, "height": 60,
     "reserved": [{"x": 416, "y": 8, "width": 44, "height": 44}]},
    {"name": "large-phone-banner", "width": 320, "height": 100,
     "reserved": [{"x": 280, "y": 5, "width": 35, "height": 24}]},
    {"name": "phone-banner", "width": 320, "height": 50,
     "reserved": [{"x": 282, "y": 8, "width": 34, "height": 34}]},
    {"name": "micro-bar", "width": 88, "height": 31}
  ]
}
