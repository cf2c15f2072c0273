{"open":1,"moves":[
[1,[
  {"weave_sample":{"a":true,"b":false,"c":false,"d":false,"e":false,"f":false}},
  {"weave_sample":{"a":false,"b":true,"c":false,"d":false,"e":false,"f":false}},
  {"set_frame":[0,1]},
  {"set_frame":[1,0]},
  {"set_frame":[2,1]},
  {"set_frame":[3,2]},
  {"set_frame":[4,3]},
  {"set_frame":[5,2]},
  {"set_frame":[6,1]},
  {"set_frame":[7,0]},
  {"set_frame":[8,1]},
  {"toggle_tie":[0,"a"]},
  {"toggle_tie":[1,"a"]},
  {"toggle_tie":[1,"b"]},
  {"toggle_tie":[2,"b"]},
  "present_chart"
]]
]}
