expect Example.all.map(example => example.score().chimes.size) == [8, 4, 6, 0]
