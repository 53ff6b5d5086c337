sheath,tube,color,name,roll,notes
F-100,blue,blue,First Bank,,
F-100,blue,orange,Grain Mill,,
F-100,blue,green,High School,,
F-100,blue,brown,,,spare
F-200,blue,blue,First Bank,+2,rolled after the March cut
F-200,blue,orange,Grain Mill,,
F-200,blue,green,High School,,
