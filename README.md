# alike

Finds items that play similar roles in a typed network, by counting the paths between them.
