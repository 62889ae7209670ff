fn changing(pairs: List<(Name, Name)>) -> Map<Name, Name> { Map.of(pairs, pair => pair) }

const trade: List<(Name, Name)> = [("Ann", "Bo"), ("Bo", "Ann")]

expect reworded("Ann robs Bo, and Bo’s dog bites Ann", changing(trade))
  == "Bo robs Ann, and Ann’s dog bites Bo"

expect reworded("Anna, JoAnn and Annë go Boating", changing(trade))
  == "Anna, JoAnn and Annë go Boating"

expect reworded("Ann Lee", changing(trade + [("Ann Lee", "Cy")])) == "Cy"
expect reworded("阿明走了", changing([("阿明", "小红")])) == "小红走了"
expect reworded("민수가 왔다", changing([("민수", "지아")])) == "지아가 왔다"
