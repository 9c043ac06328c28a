expect ranges([3]) == "3"
expect ranges([1, 2, 3, 5, 7, 8, 255]) == "1-3,5,7-8,255"
