level,asset
town,art/town.txt
town,art/font.txt
town,config/prices.txt
town,theme.txt
haunted-house,art/pumpkin.txt
haunted-house,theme.txt
ice-rink,art/snow.txt
ice-rink,art/font.txt
