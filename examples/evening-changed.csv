# As evening.csv, but Adams is now busy from 17:20 to 17:40, and Chen also asks for Ms Okafor.
evening, 17:00-18:00
slot, 10
meeting, 8

walk, Main, Science, 2
walk, Main, Gym, 7
walk, Science, Gym, 5

teacher, Ms Okafor, Main
teacher, Mr Lindqvist, Science, 17:10-18:00
teacher, Coach Díaz, Gym, 17:00-17:20

family, Adams, 17:00-17:20, 17:40-18:00
family, Banerjee, 17:00-17:40
family, "Chen, Mei", 17:00-17:10, 17:30-18:00

request, Adams, Ms Okafor, Mr Lindqvist, Coach Díaz
request, Banerjee, Ms Okafor, Mr Lindqvist, Coach Díaz
request, "Chen, Mei", Mr Lindqvist, Coach Díaz, Ms Okafor
