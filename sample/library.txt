# LENGTH | ARTIST | TITLE
4:31 | Amara Bloom | Blue Hour
5:12 | Amara Bloom | Until the Milk Comes
4:40 | Björn Åkesson | Snöfall
4:27 | Delta Static | Long Way Down the Dial
3:33 | Delta Static | Test Pattern
4:16 | Fennel & Rye | Kitchen Waltz
4:50 | Glass Orchard | Frost on the Wire
5:01 | Glass Orchard | Winter Radio
3:45 | Hollis Crane | Empty Diner
3:36 | Hollis Crane | Two in the Morning
3:21 | June Okafor | Night Bus
3:09 | June Okafor | Porch Light
3:14 | Kite Machine | Dial Tone
4:12 | Kite Machine | Satellite Heart
3:58 | Marisol Vega | Corazón de Papel
3:40 | Marisol Vega | Moonlight Mile Marker
4:05 | Marisol Vega | Neon Harbour
3:49 | Otis Greer | Ain't No Sunrise
3:18 | Otis Greer | Slow Burn
3:18 | Ruby Calloway | Midnight Oil
3:30 | Ruby Calloway | Moon over Marlow
3:55 | Saint Cecilia Social Club | Honeymoon Motel
2:05 | Teo Marchetti | Espresso
6:20 | Teo Marchetti | The Long Goodnight
4:02 | The Lamplighters | Moth to the Moon
2:48 | The Lamplighters | Short Fuse
4:44 | The Low Tides | Salt and Silver
4:22 | The Low Tides | Undertow
3:42 | The Night Porters | Last Train to Nowhere
3:27 | The Night Porters | Room Service
4:18 | Wren Halliday | Harvest Moonshine
3:12 | Wren Halliday | Small Hours
4:08 | Zoë Lindqvist | Northern Line
3:55 | Zoë Lindqvist | Paper Moons
