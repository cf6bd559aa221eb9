
3303666198 5450 8 2 3078
