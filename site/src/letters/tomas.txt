Nell, my love,

I lit the oven at four, as always, and made two cups of coffee by mistake. The kitchen is too quiet. Biscuit has taken your chair and will not discuss it. The bread rose, the street woke, the tram rang its bell, and all of Lisbon behaved as if nothing was missing. I miss you. Come home when the birds are counted.

Dear Nell,

Your letter smelled of rain. I read it in the bakery with flour to my elbows, and burned a tray of almond cakes. Mother says a baker in love is bad for business. I am sending bread, honey, oranges and warm socks. Biscuit sat in the parcel all morning, so I am also sending fur.

My love,

Summer is here and the bakery is a furnace. At night I sleep with the window open, and someone down the street plays the accordion, badly. I danced around the kitchen with Biscuit. She did not love it. The lemon tree on the balcony has one lemon, which I am saving for you. I have invented a bread with rosemary and sea salt, and named it Nell. It has a stubborn crust and everyone wants more.

Hello, my faraway bird,

Dough teaches patience. You fold it, you leave it somewhere warm, you trust it in the dark. I tell myself this every morning over coffee, and I am still not patient. I miss your laugh on the stairs. I bought cinnamon, butter and figs at the market, and sang to the oven until the neighbors knocked. Biscuit waits by the door at six. Home is only a kitchen with a cat in it until you are here.

Nell,

I saw your moon. It looked like good bread. Now listen, because my hand is shaking and there is butter on the page. I want every morning with you: the coffee, the crumbs, the cold feet, Biscuit asleep between us. I want to grow old together, smelling of flour and oranges. Will you marry me? Answer by the next boat. The oven is warm, the lemon is ripe, and my heart is by the door. Come home.

Always,
Tomás
