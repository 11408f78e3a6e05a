product,length_mm,width_mm,thickness_mm,spread_percent,touching_percent,broken_percent
aspirin 75,7,7,3,,,
metformin 500,17.5,8,6,,25,
calcium chew,16,16,5,3,,4
