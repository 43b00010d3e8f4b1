// A tree of well-known wine places, for a host to start from. Where a region has no villages of
// note, its districts take their place.
import ../share/names { PlaceName }

pub data Region { name: PlaceName, villages: List<PlaceName> }
pub data Country { name: PlaceName, regions: List<Region> }

fn country(name: PlaceName, regions: List<Region>) -> Country { Country { name, regions } }
fn region(name: PlaceName, villages: List<PlaceName>) -> Region { Region { name, villages } }

pub const countries: List<Country> = [
  country("Argentina", [
    region("Mendoza", ["Luján de Cuyo", "Maipú", "Tupungato"]),
    region("Salta", ["Cafayate", "Molinos"]),
  ]),
  country("Australia", [
    region("South Australia", ["Barossa", "Clare", "Coonawarra", "McLaren Vale"]),
    region("Victoria", ["Rutherglen", "Yarra Valley"]),
  ]),
  country("France", [
    region("Alsace", ["Kaysersberg", "Ribeauvillé", "Riquewihr"]),
    region("Beaujolais", ["Fleurie", "Juliénas", "Morgon"]),
    region("Bordeaux", ["Margaux", "Pauillac", "Pomerol", "Saint-Émilion", "Sauternes"]),
    region("Burgundy", ["Chablis", "Gevrey-Chambertin", "Meursault", "Pommard", "Volnay"]),
    region("Loire", ["Chinon", "Sancerre", "Savennières", "Vouvray"]),
    region("Rhône", ["Châteauneuf-du-Pape", "Condrieu", "Cornas", "Gigondas"]),
  ]),
  country("Germany", [
    region("Mosel", ["Bernkastel", "Piesport", "Wehlen"]),
    region("Pfalz", ["Deidesheim", "Forst"]),
    region("Rheingau", ["Johannisberg", "Rüdesheim"]),
  ]),
  country("Italy", [
    region("Piedmont", ["Barbaresco", "Barolo", "Gavi"]),
    region("Tuscany", ["Bolgheri", "Montalcino", "Montepulciano"]),
    region("Veneto", ["Bardolino", "Soave", "Valdobbiadene"]),
  ]),
  country("New Zealand", [
    region("Central Otago", ["Bannockburn", "Gibbston"]),
    region("Marlborough", ["Awatere Valley", "Wairau Valley"]),
  ]),
  country("Spain", [
    region("Priorat", ["Gratallops", "Porrera"]),
    region("Ribera del Duero", ["Peñafiel", "Pesquera de Duero"]),
    region("Rioja", ["Alfaro", "Haro", "Laguardia"]),
  ]),
  country("United States", [
    region("Napa Valley", ["Calistoga", "Oakville", "Rutherford"]),
    region("Sonoma", ["Healdsburg", "Sebastopol"]),
    region("Willamette Valley", ["Dundee", "McMinnville"]),
  ]),
]
