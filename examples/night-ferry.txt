{comment: The Night Ferry. Pauses timed at the dress rehearsal.}
{pace 160}

# Scene One

[A ferry's waiting room. Night.]
{describe high before "The last":
    A bare waiting room at night. Rain streaks its one window.
  | A bare waiting room at night.}
{describe before "The last":
    Edith, seventy, sits upright in a black coat, a hatbox on her knees.
  | Edith, seventy, in black, holds a hatbox.}
{pause 7.5}

PORTER: The last boat's gone, madam. I have to lock up.

EDITH: Then lock up. I shan't be in your way.
{describe low before "waiting for":
    He weighs his ring of keys in one palm. | He weighs his keys.}
{pause 2}

PORTER: Who is it you're waiting for?

EDITH: My husband. He was always late. {pause 1.2} Forty years of it.
{describe low: She brushes a speck from her sleeve.}

PORTER (sitting): That's a fine hatbox. May I see the hat? {pause 4}

EDITH: If you like. [She lifts the lid.]
{describe high surprise after "fine hatbox" before "promised him":
    Inside, wrapped in a man's scarf, is a brass urn. | Inside, a brass urn.}
{pause 2.5} {silence 6}

PORTER: Oh. Oh, I am sorry.
{describe: He takes off his cap and holds it to his chest. | He takes off his cap.}
{pause 1.5}

EDITH: I promised him the crossing.

PORTER: I've a rowing boat. It isn't much.
{describe high: She takes his arm, and they go out into the rain. | They leave together.}
{pause 6}
