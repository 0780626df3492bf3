# standing
A Stet package that works out which claims still stand, in a graph of claims that attack one another.
