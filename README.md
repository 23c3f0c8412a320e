# backstep

A debugger for a small stack machine, which runs backward as easily as forward.
