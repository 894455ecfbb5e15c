# This donor calls a title "нэр" and a topic "сэдэв".
lesson-1	нэр	Гурвалжны талбай
lesson-1	сэдэв	геометр
lesson-2	нэр	Говийн амьтад
lesson-2	сэдэв	биологи
