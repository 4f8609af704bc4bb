// The dishes that editors aim for.
import json { Json }

pub type Dish = white_sauce | custard | rice | caramel | butter_cake
pub Dish is Json
