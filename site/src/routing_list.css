li { flex-wrap: wrap; justify-content: space-between; overflow-wrap: anywhere }
