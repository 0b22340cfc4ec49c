" Generated from a description of Small's tokens. The order of the rules matters.
" Not represented:
" - the file can't list extensions, so the editor has to be told which to color

if exists("b:current_syntax")
  finish
endif

syntax case match
syntax sync fromstart

syntax match small_main_Plain /\v[A-Z_a-z][0-9A-Z_a-z]*%C*/
syntax region small_main_string1 matchgroup=small_main_String start=/\v'%C*/ matchgroup=small_string1_String end=/\v%(''%C*)@!'%C*/ matchgroup=small_string1_Plain end=/\v$%C*/ contains=@small_string1
syntax match small_main_Operator /\v%(\<\=|\<)%C*/
syntax match small_main_Keyword /\v%(if|in)%([0-9A-Z_a-z])@!%C*/ display

syntax match small_string1_SpecialChar /\v\\$%C*/ contained
syntax match small_string1_SpecialChar /\v\\[^\x0a]%C*/ contained
syntax match small_string1_SpecialChar /\v''%C*/ contained
syntax cluster small_string1 contains=small_string1_SpecialChar

highlight default link small_main_Keyword Keyword
highlight default link small_main_Operator Operator
highlight default link small_main_String String
highlight default link small_main_string1 String
highlight default link small_string1_SpecialChar SpecialChar
highlight default link small_string1_String String

let b:current_syntax = "small"
