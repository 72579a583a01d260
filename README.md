# Cards in the Parts Loop

An HTTP service on Postgres that follows reusable parts bins around a factory, finds the ones that have gone missing, and recommends how many each loop needs.
