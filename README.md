# routes

Plans timed paths for several movers on one graph, so that they never share a node or meet head-on.
