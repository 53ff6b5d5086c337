closure,sheath,tube,color,name,roll,notes
MH-7,F-100,blue,blue,First Bank,,
MH-7,F-100,blue,orange,Grain Mill,,
MH-7,F-100,blue,green,High School,,
MH-7,F-100,blue,brown,,,spare
MH-7,F-200,blue,blue,First Bank,+2,rolled after the March cut
MH-7,F-200,blue,orange,Grain Mill,,
MH-7,F-200,blue,green,High School,,
