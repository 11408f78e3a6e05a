product,tablets,bottles
aspirin 75,28,3
metformin 500,56,3
calcium chew,30,3
