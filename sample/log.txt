# START | LENGTH | ARTIST | TITLE
23:00:00 | 3:42 | The Night Porters | Last Train to Nowhere
23:03:42 | 4:05 | Marisol Vega | Neon Harbour
23:07:47 | 3:18 | Otis Greer | Slow Burn
23:11:05 | 5:01 | Glass Orchard | Winter Radio
23:16:06 | 3:55 | Zoë Lindqvist | Paper Moons
23:20:01 | 4:27 | Delta Static | Long Way Down the Dial
23:24:28 | 3:09 | June Okafor | Porch Light
23:27:37 | 4:44 | The Low Tides | Salt and Silver
23:32:21 | 3:36 | Hollis Crane | Two in the Morning
23:35:57 | 3:58 | Marisol Vega | Corazón de Papel
23:39:55 | 4:12 | Kite Machine | Satellite Heart
23:44:07 | 3:27 | The Night Porters | Room Service
23:47:34 | 4:31 | Amara Bloom | Blue Hour
23:52:05 | 3:49 | Otis Greer | Ain't No Sunrise
23:55:54 | 4:16 | Fennel & Rye | Kitchen Waltz
00:00:10 | 3:33 | Delta Static | Test Pattern
00:03:43 | 4:50 | Glass Orchard | Frost on the Wire
00:08:33 | 3:21 | June Okafor | Night Bus
00:11:54 | 4:08 | Zoë Lindqvist | Northern Line
00:16:02 | 3:45 | Hollis Crane | Empty Diner
00:19:47 | 4:22 | The Low Tides | Undertow
00:24:09 | 3:14 | Kite Machine | Dial Tone
00:27:23 | 5:12 | Amara Bloom | Until the Milk Comes
00:32:35 | 3:40 | Marisol Vega | Moonlight Mile Marker
