{"current":"sleepy","work":{"calf":{"played":[{"place":{"square":{"column":6,"row":6},"face":{"cube":{"x":2,"y":1,"z":0},"normal":"south"},"quarters":0}},{"cut":[{"first":{"column":2,"row":7},"second":{"column":2,"row":8}},{"first":{"column":3,"row":7},"second":{"column":3,"row":8}},{"first":{"column":4,"row":7},"second":{"column":4,"row":8}}]},{"cut":[{"first":{"column":7,"row":3},"second":{"column":7,"row":4}},{"first":{"column":8,"row":3},"second":{"column":8,"row":4}}]},{"fold":{"from":{"column":6,"row":6},"side":"right"}},{"fold":{"from":{"column":7,"row":6},"side":"right"}},{"fold":{"from":{"column":6,"row":7},"side":"bottom"}},{"fold":{"from":{"column":6,"row":8},"side":"left"}},{"fold":{"from":{"column":4,"row":6},"side":"left"}},{"fold":{"from":{"column":6,"row":4},"side":"left"}},{"fold":{"from":{"column":3,"row":6},"side":"left"}},{"fold":{"from":{"column":6,"row":3},"side":"top"}},{"fold":{"from":{"column":2,"row":6},"side":"top"}},{"fold":{"from":{"column":7,"row":3},"side":"right"}},{"fold":{"from":{"column":6,"row":2},"side":"top"}},{"fold":{"from":{"column":3,"row":8},"side":"left"}},{"fold":{"from":{"column":6,"row":1},"side":"left"}},{"fold":{"from":{"column":7,"row":1},"side":"top"}},{"fold":{"from":{"column":0,"row":5},"side":"top"}}],"best_stars":3},"sleepy":{"played":[{"place":{"square":{"column":4,"row":3},"face":{"cube":{"x":2,"y":0,"z":0},"normal":"south"},"quarters":1}}],"best_stars":0}}}