closure,sheath,tube,color,name,roll,notes
HUB,F-100,blue,blue,First Bank,,
HUB,F-100,blue,orange,Grain Mill,,
HUB,F-100,blue,green,High School,,
HUB,F-100,blue,brown,,,spare
