# Economic Release Replay
A TCP server that replays statistics as they became known, so that forecasts can be tested without
figures that were revised later.
