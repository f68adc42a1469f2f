# sweep
Turns a line such as `size=1,2,4 * (mode=a,b & depth=3,5)` into numbered, labeled sets of settings.
