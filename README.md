# webstop

Stops a paper machine's sections after a sheet break, upstream first.
