Dear Tomás,

The boat left me on the island with six crates and a kettle. There is sea on every side, and wind on top of the sea. My room is at the foot of the lighthouse, so all night the light walks across my pillow. I counted puffins until dark: four hundred puffins, and every one looked like a worried waiter. I miss you already. I miss home. Tell Biscuit that I love her, and that the blue chair is still mine.

My love,

Three days of storm. The wind took my hat, then my notebook, then the door of the shed. The waves climb the cliffs and the rain comes sideways, tasting of salt. No boat, so no letter. I drink tea in your green jumper and read the old letters again, slowly, to make them last. At night the seals sing under the rocks. It is the loneliest sound in the world and I love it. Is that strange? I dreamed of home, and of Biscuit asleep in the sun.

Tomás,

Your parcel came on the morning boat! The bread was nine days old and I ate it like treasure, sitting on the cliffs with the gulls watching. Today the sea is flat and silver. The puffins have eggs now, one to each burrow. They spend the whole winter apart, alone on the open sea, and every spring they come home to the same burrow and find each other. I wrote that in my notebook as science, but I was thinking of you, my love.

Dear heart,

Fog. The island has shrunk to the size of my boots. I can hear the sea but cannot see it, and the lighthouse groans like a cow. I walked the shore at low tide and filled my pockets for you: a shell, a feather, a pebble with a white ring, green glass worn smooth by the waves. I miss small things. I miss your cold feet, your terrible singing, flour on the pillow. I miss being warm. Does Biscuit remember me? Kiss her between the ears.

My love,

A whale! It rose beside the boat this morning and breathed, and I forgot to breathe. I turned to tell you and there was only wind. Tonight the sky is clear and there are more stars than dark. I lay in the heather, watching the moon pull the tide over the rocks, and thought that the same moon was at your window. Love is a kind of tide, I think. It goes a long way out and it always comes home. Biscuit would understand. You may laugh. I have been alone with birds since April.

Tomás, my Tomás,

The young puffins are leaving. They walk to the cliffs at night, having never seen the sea, and simply jump. The gulls are quiet, the wind smells of autumn, and the island is turning gold. I have mended the shed, packed the crates and said goodbye to the seals. You asked me a question in your last letter. I read it at the top of the lighthouse, laughing and crying in the rain. Yes. Yes, of course, yes. The boat comes on Sunday, weather willing. Put the kettle on, my love. I want tea, a bath, Biscuit on my knees, a hundred slow mornings together, and your hand in mine. I am coming home.

Always yours, with all my salty heart,
Nell
