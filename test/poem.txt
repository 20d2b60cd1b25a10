spring light post ring fall bank
My grandmother planted onions every spring.
She tied her goat to a crooked post,
and in the orchard we heard the apples fall.
Her kitchen stood above the river bank,
and herons waited there all through the fall.
On Sundays she would let the kettle ring,
then read the letters that came in the post.
Now, in the city, my coffee leaves a ring.
I came here with one suitcase, far too light,
and Maria waved until she saw night fall.
On my window ledge the pigeons light.
My narrow mattress has a broken spring.
I think of her blue apron, and give her a ring,
while the old dog dreams of hares about to spring.
I count my savings, twice, outside the bank,
and take the slow train home by morning light.
The cottage waits below a long cloud bank,
and there's the goat, a sentry at her post.
Grandmother, here is a candle to light this fall,
and on the far bank, cold water from the spring.
