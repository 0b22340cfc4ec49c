" Generated from a description of Nested's tokens. The order of the rules matters.

if exists("b:current_syntax")
  finish
endif

syntax case match
syntax sync fromstart

syntax match nested_main_Plain /\va%C*/
syntax region nested_main_string1 matchgroup=nested_main_String start=/\v'%C*/ matchgroup=nested_string1_String end=/\v'%C*/ contains=@nested_string1
syntax match nested_main_Delimiter /\v%(\(|\))%C*/

syntax region nested_string1_embedded2 matchgroup=nested_string1_PreProc start=/\v#%C*/ matchgroup=nested_embedded2_PreProc end=/\v\)%C*/ contains=@nested_embedded2 contained
syntax cluster nested_string1 contains=nested_string1_embedded2

syntax match nested_embedded2_Plain /\va%C*/ contained
syntax region nested_embedded2_bracketed3 matchgroup=nested_embedded2_Delimiter start=/\v\(%C*/ matchgroup=nested_bracketed3_Delimiter end=/\v\)%C*/ contains=@nested_bracketed3 contained
syntax region nested_embedded2_string1 matchgroup=nested_embedded2_String start=/\v'%C*/ matchgroup=nested_string1_String end=/\v'%C*/ contains=@nested_string1 contained
syntax cluster nested_embedded2 contains=nested_embedded2_Plain,nested_embedded2_bracketed3,nested_embedded2_string1

syntax match nested_bracketed3_Plain /\va%C*/ contained
syntax region nested_bracketed3_bracketed3 matchgroup=nested_bracketed3_Delimiter start=/\v\(%C*/ matchgroup=nested_bracketed3_Delimiter end=/\v\)%C*/ contains=@nested_bracketed3 contained
syntax region nested_bracketed3_string1 matchgroup=nested_bracketed3_String start=/\v'%C*/ matchgroup=nested_string1_String end=/\v'%C*/ contains=@nested_string1 contained
syntax cluster nested_bracketed3 contains=nested_bracketed3_Plain,nested_bracketed3_bracketed3,nested_bracketed3_string1

highlight default link nested_main_Delimiter Delimiter
highlight default link nested_main_String String
highlight default link nested_main_string1 String
highlight default link nested_string1_PreProc PreProc
highlight default link nested_string1_String String
highlight default link nested_embedded2_String String
highlight default link nested_embedded2_Delimiter Delimiter
highlight default link nested_embedded2_PreProc PreProc
highlight default link nested_embedded2_string1 String
highlight default link nested_bracketed3_String String
highlight default link nested_bracketed3_Delimiter Delimiter
highlight default link nested_bracketed3_string1 String

let b:current_syntax = "nested"
