Title: Slack Water

INT. FERRY WHEELHOUSE - NIGHT #12#

Fog on every window. MARA steers. TEO, the new deckhand, watches the clock.

TEO
You've held the same course for an hour.

MARA
That's what a course is.

TEO
It's a forty-minute crossing.

MARA
On a clear night.

The radar PINGS. A green smudge, close astern.

TEO
(tapping the glass)
Then what's that?

MARA
Rain.

TEO
It's keeping pace with us, Mara.

MARA
Go and count the passengers. Then count them again.

INT. PASSENGER SALOON - NIGHT #13#

Teo works down the aisle with a clicker. MRS. ADLER knits. A BOY kneels on his seat.

TEO
Eleven. Twelve. Sorry, madam, could you keep still?

MRS. ADLER
I haven't moved since 1974.

TEO
We sold eleven tickets.

BOY
You counted the man by the window.

TEO
There's no man by the window.

BOY
Then why did you count him?

The seat by the window is empty, and soaking wet.

MRS. ADLER
He gets on at slack water, dear. He's no trouble.

TEO
Who is he?

MRS. ADLER
(not looking up)
Ask your captain. She married him.

EXT. CAR DECK - DAWN #14#

The fog is lifting. Mara stands at the rail with two mugs. One is still full.

TEO
You could have told me.

MARA
You'd have asked for a raise.

TEO
Is that why we go the long way round?

MARA
It's twenty minutes. It's all we get.

Teo opens the logbook and clicks his pen.

TEO
I'll put it down as fog.

MARA
Everybody does.

She pours the second mug into the sea.
