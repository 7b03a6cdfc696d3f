# Small Team Decision Records

An HTTP service that approves engineering decisions according to how hard they are to undo, and
tracks which parts of older decisions remain in force.
