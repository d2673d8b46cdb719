place,sharing,other names,kind
Map,,,folder
Map / Visitors,,,folder
Map / Visitors / Overlook,public,,place
"Map / Visitors / Museum, main hall",public,,place
Map / Sites,,,folder
Map / Sites / Site 4,restricted,45KI123; Eagle Rock,place
Map / Sites / Untitled Placemark,withheld,,several
