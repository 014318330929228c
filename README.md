# upstream

A pool for shared image-processing jobs, in which an urgent request lends its priority to everything it needs, and takes it back when it's canceled.
