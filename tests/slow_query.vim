" Generated from a description of Query's tokens. The order of the rules matters.

if exists("b:current_syntax")
  finish
endif

syntax case match
syntax sync fromstart

syntax match query_main_Plain /\v[A-Z_a-z][0-9A-Z_a-z]*%C*/
syntax match query_main_Number /\v[0-9]+%(\.[0-9]+)?%(%(E|e)%(\+|-)?[0-9]+)?%C*/
syntax region query_main_string3 matchgroup=query_main_String start=/\v'%C*/ matchgroup=query_string3_String end=/\v'%C*/ matchgroup=query_string3_Plain end=/\v$%C*/ contains=@query_string3
syntax match query_main_Operator /\v\/%C*/
syntax region query_main_comment2 matchgroup=query_main_Comment start=/\v\/\*%C*/ matchgroup=query_comment2_Comment end=/\v\*\/%C*/ contains=@query_comment2
syntax match query_main_Operator /\v-%C*/
syntax region query_main_comment1 matchgroup=query_main_Comment start=/\v--%C*/ matchgroup=query_comment1_Plain end=/\v$%C*/ contains=@query_comment1
syntax match query_main_Delimiter /\v%(\(|\)|\[|\]|\{|\})%C*/
syntax match query_main_Operator /\v%(\=|\<\>|\<\=|\<|\>\=|\>|\+|\*|\|\||\%)%C*/
syntax match query_main_Keyword /\v%([Pp][Qq][Bb][Xx][Rr]|[Qq][Gg][Kk][Ww][Dd]|[Dd][Ll][Aa][Aa][Nn][Yy]|[Ss][Dd][Cc]|[Rr][Ee][Uu][Ff][Yy][Qq][Kk][Gg][Ss]|[Yy][Xx][Gg]|[Pp][Mm][Ff][Pp][Kk]|[Rr][Dd][Ll][Zz][Yy][Ll])%([0-9A-Z_a-z])@!%C*/
syntax match query_main_Keyword /\v%([Cc][Oo][Kk][Qq]|[Ss][Yy][Bb][Ee][Zz][Uu][Hh]|[Ww][Mm][Qq][Vv][Nn]|[Ss][Tt][Mm][Bb][Jj]|[Ww][Gg][Ww][Ss][Ss][Aa][Ii][Ff][Nn]|[Kk][Xx][Nn][Cc]|[Ss][Ss][Yy][Ee]|[Kk][Jj][Bb][Ll][Cc]|[Ee][Ww][Ss][Uu][Gg]|[Ff][Hh][Cc][Ss]|[Vv][Qq][Ee][Bb][Dd][Uu][Ii][Yy]|[Dd][Rr][Dd][Rr][Qq])%([0-9A-Z_a-z])@!%C*/
syntax match query_main_Keyword /\v%([Ll][Aa][Gg][Nn][Tt][Ii][Ee][Pp][Xx]|[Tt][Vv][Ee][Nn][Pp][Nn][Oo][Ll][Tt]|[Qq][Mm][Gg][Ss][Ww][Yy]|[Zz][Qq][Ii][Ee]|[Pp][Vv][Ee][Nn][Aa][Uu][Gg]|[Cc][Aa][Ll]|[Yy][Zz][Aa][Xx][Pp][Ww][Kk][Pp][Kk]|[Aa][Rr][Dd][Ee][Rr][Gg]|[Xx][Yy][Dd][Ss][Bb][Oo][Qq]|[Kk][Rr][Xx][Ll][Kk][Ll][Ww]|[Zz][Gg][Ff][Zz]|[Tt][Ll][Vv][Hh])%([0-9A-Z_a-z])@!%C*/
syntax match query_main_Keyword /\v%([Aa][Cc][Hh][Ww]|[Vv][Vv][Vv][Ff]|[Uu][Gg][Ii][Yy][Ee][Hh][Nn]|[Ff][Vv][Aa][Dd][Nn][Gg][Uu]|[Ii][Uu][Hh][Nn]|[Hh][Tt][Cc][Oo][Ww][Ss][Yy]|[Ii][Kk][Hh][Qq]|[Mm][Vv][Cc][Aa][Ii][Nn][Yy][Hh]|[Bb][Ii][Xx][Vv][Ww][Oo][Ll]|[Oo][Xx][Ii][Jj][Rr][Ii][Ii][Aa][Aa]|[Rr][Xx][Yy][Rr][Ff][Ww]|[Hh][Yy][Rr][Kk][Tt][Mm][Tt][Ll][Tt])%([0-9A-Z_a-z])@!%C*/
syntax match query_main_Keyword /\v%([Kk][Cc][Hh][Ee][Mm][Gg]|[Aa][Oo][Aa][Cc][Yy][Nn]|[Yy][Qq][Ww][Kk][Mm][Ss][Uu][Xx][Qq]|[Rr][Ii][Uu][Cc][Rr][Ii][Ll][Yy]|[Jj][Ff][Hh]|[Yy][Kk][Ff][Aa][Uu][Bb][Ff]|[Zz][Ff][Rr][Rr][Ss][Ll][Dd][Aa][Hh]|[Dd][Kk][Ii][Ss][Nn][Vv][Uu][Mm]|[Vv][Vv][Ii]|[Pp][Gg][Yy][Rr][Aa]|[Zz][Qq][Oo][Vv][Ii][Uu][Gg]|[Yy][Ff][Aa][Ee][Dd][Ii])%([0-9A-Z_a-z])@!%C*/
syntax match query_main_Keyword /\v%([Kk][Tt][Ff][Ee][Yy]|[Yy][Xx][Hh]|[Ww][Qq][Gg][Dd][Mm][Nn][Oo][Pp][Aa]|[Ee][Ll][Ll][Xx][Cc][Aa][Ee]|[Rr][Nn][Oo]|[Hh][Hh][Cc][Vv][Uu][Oo][Uu][Xx][Nn]|[Ww][Bb][Nn]|[Ll][Nn][Oo][Mm][Dd][Bb][Rr][Vv][Nn]|[Bb][Pp][Qq][Ww][Xx][Aa][Aa]|[Ss][Cc][Ii][Jj][Rr][Gg]|[Aa][Yy][Kk][Ii]|[Cc][Ss][Qq][Vv][Ee][Rr][Tt][Zz])%([0-9A-Z_a-z])@!%C*/
syntax match query_main_Keyword /\v%([Ii][Ii][Zz][Vv][Yy][Nn]|[Zz][Hh][Uu][Uu][Dd]|[Vv][Ll][Ww][Xx][Xx]|[Uu][Ll][Yy][Yy][Ww][Uu]|[Nn][Ee][Vv][Dd][Xx]|[Cc][Ww][Tt][Tt]|[Ii][Yy][Ww][Ee][Pp][Vv][Ff][Rr][Uu]|[Yy][Bb][Hh][Gg][Uu][Cc][Jj]|[Ii][Zz][Yy][Vv][Ee][Dd][Xx][Jj][Xx]|[Dd][Mm][Kk][Mm][Ll]|[Kk][Xx][Uu][Ii][Qq]|[Gg][Ll][Ee][Oo][Bb][Rr][Mm])%([0-9A-Z_a-z])@!%C*/
syntax match query_main_Keyword /\v%([Uu][Jj][Mm][Rr][Ll][Aa][Pp][Pp]|[Gg][Gg][Ss][Ii][Uu][Aa][Ii][Vv]|[Ll][Vv][Rr][Jj][Bb][Oo][Dd][Uu]|[Nn][Yy][Ww]|[Yy][Vv][Qq][Yy][Vv][Ww][Nn]|[Oo][Rr][Aa][Jj][Ii][Uu][Nn][Nn]|[Ii][Aa][Ee]|[Qq][Aa][Jj][Bb][Uu][Jj][Kk][Kk][Ll]|[Gg][Vv][Xx][Xx][Ss][Xx][Kk][Qq]|[Bb][Nn][Dd][Dd][Ii][Rr][Dd][Pp]|[Vv][Ff][Vv][Dd][Hh][Nn]|[Dd][Yy][Cc])%([0-9A-Z_a-z])@!%C*/
syntax match query_main_Keyword /\v%([Ss][Aa][Ll][Qq][Rr][Jj][Ss][Yy][Dd]|[Ss][Tt][Qq]|[Pp][Uu][Ww][Nn][Ff][Pp][Ii][Bb]|[Kk][Bb][Gg][Ww][Zz][Zz]|[Ii][Aa][Rr][Qq][Cc][Ff][Oo][Bb][Ii]|[Zz][Mm][Oo][Ii][Dd][Ss][Bb]|[Cc][Oo][Hh][Ll][Yy][Xx][Rr][Uu]|[Kk][Dd][Oo]|[Ee][Pp][Ss]|[Uu][Yy][Qq][Yy][Kk][Ww][Jj]|[Tt][Cc][Mm][Kk][Aa][Mm][Uu][Ii]|[Mm][Yy][Yy][Uu][Ee])%([0-9A-Z_a-z])@!%C*/
syntax match query_main_Keyword /\v%([Qq][Vv][Tt][Zz][Oo][Jj][Ff][Ii][Mm]|[Rr][Ss][Cc][Pp][Gg][Aa]|[Ff][Kk][Pp][Vv][Nn][Gg][Bb][Cc]|[Gg][Ll][Mm][Zz]|[Gg][Nn][Dd][Nn][Gg]|[Jj][Vv][Uu][Jj]|[Gg][Aa][Mm][Xx][Kk][Ll][Ii]|[Ff][Jj][Bb][Ee]|[Ee][Aa][Dd][Pp][Yy][Tt]|[Pp][Nn][Dd][Aa][Aa][Pp][Vv]|[Ff][Pp][Kk]|[Rr][Oo][Bb][Aa][Rr][Qq][Yy])%([0-9A-Z_a-z])@!%C*/
syntax match query_main_Keyword /\v%([Zz][Dd][Ll][Kk][Dd]|[Ss][Nn][Tt][Ff][Ww][Ll][Kk][Ww][Jj]|[Pp][Ii][Xx][Aa][Jj][Xx]|[Kk][Pp][Qq][Jj][Ff][Xx][Xx][Nn]|[Aa][Gg][Nn][Ee][Ww][Gg]|[Pp][Mm][Ww][Ss][Rr][Ll][Dd][Xx][Gg]|[Ss][Aa][Rr][Hh][Xx][Aa][Ee]|[Xx][Qq][Ii][Ll][Qq][Hh][Mm]|[Tt][Qq][Bb][Ss][Ww][Uu][Rr][Rr][Ss]|[Uu][Cc][Rr][Bb][Rr][Xx][Cc][Cc]|[Zz][Dd][Xx][Gg][Uu][Gg][Hh][Ll][Ll]|[Ss][Ww][Dd][Yy][Gg])%([0-9A-Z_a-z])@!%C*/
syntax match query_main_Keyword /\v%([Zz][Mm][Bb][Oo][Nn]|[Bb][Aa][Qq][Tt][Gg][Cc][Ii][Rr][Gg]|[Kk][Aa][Hh][Yy][Xx][Uu][Xx]|[Kk][Dd][Rr][Ee][Cc][Aa][Oo]|[Tt][Zz][Xx][Ii][Ll][Dd][Rr][Pp][Qq]|[Ll][Oo][Rr][Oo][Gg][Kk][Bb][Vv]|[Ww][Ii][Bb][Dd][Zz][Zz][Ee][Ff]|[Hh][Aa][Nn]|[Xx][Ee][Tt][Kk]|[Hh][Ii][Oo][Oo][Gg][Dd]|[Oo][Dd][Xx][Nn][Aa][Cc]|[Xx][Mm][Ee])%([0-9A-Z_a-z])@!%C*/
syntax match query_main_Keyword /\v%([Gg][Ww][Uu][Rr][Dd][Vv]|[Gg][Mm][Tt][Kk]|[Ee][Kk][Ii][Ll][Pp]|[Yy][Mm][Nn][Qq][Qq][Hh][Ss][Dd]|[Ii][Dd][Ll][Vv][Nn][Cc][Gg][Ee][Ff]|[Bb][Bb][Ii]|[Vv][Ii][Hh][Pp][Mm]|[Tt][Nn][Gg][Kk][Qq][Ww][Mm][Pp]|[Yy][Tt][Rr][Uu][Rr][Xx]|[Xx][Jj][Gg]|[Dd][Ss][Zz][Mm][Mm][Ss]|[Aa][Ff][Ss][Bb][Bb][Rr][Kk][Aa])%([0-9A-Z_a-z])@!%C*/
syntax match query_main_Keyword /\v%([Tt][Jj][Ll][Yy][Ss][Vv]|[Ff][Rr][Vv][Vv][Mm][Cc][Rr][Tt][Pp]|[Pp][Aa][Qq][Mm][Xx][Tt]|[Vv][Nn][Aa][Kk][Zz][Ff][Qq][Zz]|[Zz][Yy][Vv][Ww][Oo]|[Ff][Cc][Rr]|[Cc][Yy][Ww][Ll][Bb][Oo]|[Ww][Qq][Ww][Cc][Ll][Yy]|[Cc][Ll][Tt][Jj][Ff][Qq][Pp][Vv]|[Jj][Uu][Uu][Ss][Cc]|[Hh][Ll][Ff][Cc][Qq]|[Uu][Ii][Hh][Ww][Jj][Bb][Qq][Bb][Cc])%([0-9A-Z_a-z])@!%C*/
syntax match query_main_Keyword /\v%([Kk][Gg][Oo][Nn][Oo][Yy][Aa]|[Gg][Ff][Hh][Bb][Kk][Hh][Ww]|[Qq][Nn][Jj][Ff][Ff][Yy][Ii]|[Ii][Zz][Jj][Gg][Ww][Cc][Ii][Tt]|[Yy][Qq][Aa][Jj][Ss][Ee][Dd][Ll]|[Uu][Aa][Jj][Bb][Mm]|[Kk][Aa][Zz][Ss][Uu][Bb][Mm][Uu][Uu]|[Zz][Kk][Uu]|[Kk][Yy][Kk][Kk][Xx][Yy][Ff][Bb]|[Tt][Qq][Ss][Bb][Qq]|[Bb][Rr][Hh][Tt][Gg]|[Oo][Ww][Nn][Uu][Ff])%([0-9A-Z_a-z])@!%C*/
syntax match query_main_Keyword /\v%([Oo][Hh][Jj][Rr][Ff]|[Ee][Vv][Ss]|[Gg][Rr][Zz][Pp][Qq]|[Ee][Hh][Xx][Oo][Ee][Hh][Pp][Ff][Oo]|[Kk][Kk][Ii]|[Yy][Tt][Cc][Vv][Vv][Aa][Qq]|[Bb][Cc][Gg][Yy][Bb]|[Tt][Cc][Gg]|[Ll][Yy][Xx][Rr][Qq][Xx]|[Zz][Gg][Ll][Xx][Bb][Gg]|[Hh][Ss][Bb][Hh][Yy][Cc][Aa]|[Ss][Rr][Ss][Pp][Ii][Pp][Bb][Jj][Aa])%([0-9A-Z_a-z])@!%C*/
syntax match query_main_Keyword /\v%([Tt][Gg][Pp][Ll][Ww][Gg][Nn]|[Jj][Xx][Mm][Bb][Kk][Ll][Xx][Ss][Dd]|[Kk][Hh][Ii][Vv][Zz][Xx][Yy][Pp][Yy]|[Jj][Ii][Mm][Xx][Ff][Nn][Ff][Qq][Pp]|[Jj][Hh][Gg][Yy][Dd][Uu]|[Dd][Ee][Xx][Pp][Qq][Ll][Rr]|[Ww][Nn][Yy][Ee]|[Mm][Zz][Uu][Dd][Jj][Bb]|[Kk][Ii][Rr][Ss][Dd][Yy][Xx]|[Aa][Ss][Ff][Pp][Ww]|[Jj][Gg][Yy][Kk][Jj]|[Hh][Xx][Rr])%([0-9A-Z_a-z])@!%C*/
syntax match query_main_Keyword /\v%([Pp][Ww][Kk][Ee][Uu][Mm][Oo]|[Qq][Yy][Vv][Aa][Xx][Ii][Pp][Tt][Ee]|[Ff][Jj][Cc][Qq][Qq][Mm]|[Pp][Bb][Qq][Ll][Xx]|[Aa][Yy][Qq][Ww][Cc][Aa]|[Jj][Ii][Ii][Aa][Yy][Mm][Ff][Gg]|[Uu][Aa][Dd][Rr][Ww][Xx][Gg][Pp][Bb]|[Ss][Xx][Oo]|[Ss][Tt][Jj][Yy][Pp][Ll][Xx][Ss]|[Uu][Ll][Ww][Aa][Xx][Tt][Nn][Oo]|[Nn][Yy][Ll][Oo][Aa][Yy]|[Vv][Xx][Ll][Dd][Rr][Ll][Jj][Nn])%([0-9A-Z_a-z])@!%C*/
syntax match query_main_Keyword /\v%([Kk][Cc][Ss]|[Hh][Zz][Ee]|[Ll][Jj][Ww][Kk][Ss][Zz][Yy][Yy]|[Yy][Ii][Qq][Ss]|[Vv][Vv][Qq][Aa][Ff][Ii][Cc][Yy][Ss]|[Gg][Oo][Jj][Tt][Aa][Ff][Zz][Ii][Ss]|[Qq][Ff][Jj][Kk][Mm][Zz][Yy][Mm][Oo]|[Tt][Pp][Ss][Qq][Vv][Ss][Uu][Ff]|[Jj][Tt][Ww][Mm][Gg]|[Ff][Vv][Kk][Ee][Ll][Ii][Hh]|[Pp][Cc][Jj][Ww]|[Yy][Rr][Nn][Pp][Ff][Rr][Pp][Rr])%([0-9A-Z_a-z])@!%C*/
syntax match query_main_Keyword /\v%([Cc][Jj][Yy][Cc][Uu][Xx]|[Gg][Vv][Ll][Ww][Aa][Nn][Qq]|[Qq][Jj][Ss]|[Uu][Aa][Ss][Zz][Cc][Ii][Kk][Rr][Uu]|[Xx][Vv][Qq][Ii][Rr][Ww]|[Xx][Qq][Nn][Kk][Rr][Mm][Vv][Ee][Ll]|[Aa][Zz][Oo][Xx][Ff][Bb][Rr][Mm][Hh]|[Vv][Xx][Xx][Yy][Vv][Kk][Oo][Ee][Oo]|[Vv][Ff][Qq][Jj][Ff][Nn][Oo][Aa][Mm]|[Cc][Ff][Uu][Bb][Yy][Dd][Rr][Yy][Ll]|[Yy][Ss][Ww][Oo][Vv][Yy][Uu]|[Hh][Zz][Vv][Hh][Ff][Qq][Nn])%([0-9A-Z_a-z])@!%C*/
syntax match query_main_Keyword /\v%([Bb][Hh][Zz][Rr][Yy][Gg][Bb][Zz]|[Zz][Oo][Ff]|[Ww][Zz][Ee][Yy]|[Uu][Gg][Uu][Kk][Vv][Rr][Cc][Xx][Xx]|[Mm][Gg][Mm][Vv]|[Kk][Jj][Xx][Kk][Tt][Ss]|[Dd][Ll][Ll][Kk][Jj][Hh]|[Bb][Kk][Qq][Ww][Nn][Yy]|[Nn][Ll][Ii][Ff][Uu][Oo][Ll][Mm][Jj]|[Vv][Rr][Dd][Bb][Vv]|[Vv][Ll][Tt][Ff][Yy][Tt][Uu][Ss]|[Xx][Oo][Qq][Ss])%([0-9A-Z_a-z])@!%C*/
syntax match query_main_Keyword /\v%([Yy][Hh][Uu][Ee]|[Dd][Kk][Ff][Uu][Mm]|[Dd][Qq][Ii][Ff][Ss][Dd][Qq]|[Rr][Bb][Vv][Dd][Ii][Jj][Ww][Ll]|[Nn][Dd][Tt][Kk][Gg][Ee][Mm][Kk]|[Ww][Tt][Bb][Ff][Dd][Yy]|[Rr][Ff][Ll][Xx][Nn][Ss][Tt][Bb][Kk]|[Ww][Nn][Zz][Oo]|[Pp][Oo][Ll][Bb]|[Cc][Mm][Ff]|[Kk][Hh][Yy][Ll][Hh][Ee][Mm][Zz][Ii]|[Xx][Uu][Pp][Kk][Jj])%([0-9A-Z_a-z])@!%C*/
syntax match query_main_Keyword /\v%([Hh][Ll][Gg][Ii][Xx][Jj][Nn]|[Pp][Ll][Qq][Dd]|[Pp][Vv][Zz][Ff][Mm][Tt][Ss][Bb][Hh]|[Ee][Zz][Gg][Ff]|[Ee][Hh][Ww][Mm][Jj]|[Zz][Uu][Uu][Xx][Ee][Nn][Ee][Mm]|[Hh][Rr][Tt][Vv][Vv][Gg][Ee]|[Ee][Jj][Kk][Nn][Ff][Ww]|[Ww][Gg][Ww][Kk]|[Cc][Qq][Ll][Qq][Nn][Jj][Ww][Gg]|[Aa][Nn][Zz][Ww][Hh][Mm]|[Hh][Uu][Ii])%([0-9A-Z_a-z])@!%C*/
syntax match query_main_Keyword /\v%([Vv][Aa][Kk][Cc][Dd][Jj]|[Pp][Rr][Rr]|[Pp][Ii][Aa]|[Ff][Kk][Hh][Cc][Rr]|[Hh][Ww][Ee][Ee][Zz][Nn][Kk]|[Aa][Uu][Nn][Ff][Bb][Bb][Tt]|[Pp][Ii][Zz][Oo][Mm][Kk][Uu]|[Ll][Aa][Uu][Ll]|[Vv][Aa][Dd][Jj]|[Qq][Xx][Xx][Cc][Gg][Ii]|[Dd][Nn][Aa]|[Rr][Ii][Oo][Zz][Ff][Kk][Dd][Bb])%([0-9A-Z_a-z])@!%C*/
syntax match query_main_Keyword /\v%([Ee][Vv][Mm][Nn][Ee][Mm][Xx]|[Kk][Uu][Cc][Tt][Jj]|[Yy][Oo][Xx][Jj][Bb][Gg]|[Gg][Jj][Uu][Zz]|[Pp][Rr][Nn][Jj]|[Ss][Hh][Gg][Kk][Tt][Bb][Mm][Ss][Bb]|[Ll][Xx][Rr][Pp][Zz][Xx]|[Uu][Kk][Qq][Yy][Aa][Bb][Nn][Oo]|[Ww][Ss][Ee]|[Gg][Zz][Rr][Ii][Cc][Aa][Xx][Uu][Ii]|[Kk][Ee][Rr][Tt][Gg][Ee]|[Zz][Xx][Oo][Ee][Kk])%([0-9A-Z_a-z])@!%C*/
syntax match query_main_Keyword /\v%([Rr][Yy][Uu][Tt]|[Mm][Jj][Kk][Tt][Xx][Aa][Ss]|[Vv][Qq][Jj][Ff][Dd][Uu][Xx][Bb][Ss]|[Xx][Uu][Bb][Aa]|[Aa][Ww][Bb][Pp][Oo][Uu]|[Uu][Rr][Gg][Ss][Gg]|[Bb][Zz][Tt][Cc][Oo][Qq]|[Jj][Ll][Mm][Jj][Ww][Jj][Ss][Oo][Cc]|[Yy][Nn][Jj][Ww]|[Bb][Oo][Ee][Tt][Rr]|[Ww][Dd][Yy]|[Vv][Zz][Vv])%([0-9A-Z_a-z])@!%C*/
syntax match query_main_Keyword /\v%([Dd][Mm][Zz][Ii][Ww][Qq]|[Ii][Qq][Cc][Gg]|[Rr][Ll][Tt][Aa][Ww][Jj][Aa]|[Cc][Ww][Ii][Ll][Uu][Zz][Ee][Ii][Aa]|[Vv][Rr][Pp][Hh][Hh][Yy][Vv][Jj][Ii]|[Nn][Nn][Bb][Uu][Mm][Yy][Ff][Xx]|[Hh][Ee][Kk][Tt][Vv][Hh][Qq]|[Vv][Tt][Ss][Mm][Zz]|[Mm][Jj][Zz][Uu][Ff][Tt][Hh]|[Oo][Ii][Oo][Ff][Vv][Hh][Pp][Vv][Uu]|[Dd][Rr][Uu][Zz][Tt]|[Uu][Jj][Yy][Kk])%([0-9A-Z_a-z])@!%C*/
syntax match query_main_Keyword /\v%([Ll][Jj][Ll]|[Ll][Vv][Hh][Kk][Qq][Vv][Vv][Ww][Oo]|[Mm][Tt][Qq][Ll][Ll][Zz][Pp]|[Hh][Rr][Zz][Ss][Ee][Jj][Mm]|[Oo][Yy][Vv][Ff][Ll][Ff][Tt][Ww][Yy]|[Yy][Aa][Tt][Tt][Mm][Vv][Pp]|[Pp][Uu][Mm]|[Ii][Ss][Ww][Oo][Kk][Hh][Dd][Ll][Zz]|[Nn][Hh][Oo][Uu][Ii]|[Xx][Qq][Vv][Tt][Ww]|[Ll][Ll][Oo][Hh]|[Qq][Jj][Uu][Rr][Kk])%([0-9A-Z_a-z])@!%C*/
syntax match query_main_Keyword /\v%([Jj][Cc][Kk][Ww][Ww][Vv][Qq][Jj][Pp]|[Cc][Rr][Jj][Vv][Ee][Oo][Aa][Gg][Oo]|[Rr][Ee][Yy][Hh][Hh][Rr]|[Cc][Zz][Uu][Nn][Jj][Ii]|[Dd][Gg][Qq][Vv][Nn]|[Tt][Ee][Pp][Hh][Ii][Zz][Uu][Pp]|[Ss][Ss][Xx][Oo][Ll][Yy][Ll][Cc]|[Ii][Aa][Pp][Jj][Tt]|[Uu][Ii][Oo][Bb][Rr]|[Zz][Oo][Pp]|[Dd][Aa][Yy][Tt]|[Ss][Kk][Ee][Dd][Oo][Bb][Xx])%([0-9A-Z_a-z])@!%C*/
syntax match query_main_Keyword /\v%([Rr][Mm][Ee][Ww][Qq][Ee][Ff][Hh]|[Ss][Dd][Aa][Pp][Ee]|[Uu][Dd][Yy][Ss][Cc][Mm]|[Bb][Qq][Ff][Bb][Jj][Tt][Bb]|[Ss][Tt][Xx][Ff][Vv][Gg][Dd]|[Dd][Vv][Ii][Pp][Ee]|[Xx][Gg][Ii]|[Tt][Tt][Ww][Hh][Gg][Ii][Tt]|[Ee][Ff][Qq][Vv]|[Ee][Bb][Vv][Kk][Oo][Ll]|[Bb][Ee][Ff][Gg]|[Zz][Dd][Kk][Ii])%([0-9A-Z_a-z])@!%C*/
syntax match query_main_Keyword /\v%([Ee][Kk][Cc][Ww]|[Nn][Ff][Cc][Pp][Ww][Ww][Zz][Ll]|[Hh][Pp][Vv][Cc][Ee][Pp][Tt][Ee][Rr]|[Hh][Kk][Nn]|[Jj][Bb][Ll][Uu]|[Uu][Jj][Bb][Aa]|[Yy][Vv][Ii][Ii][Gg][Uu]|[Aa][Dd][Cc][Yy][Xx][Cc][Mm]|[Bb][Aa][Jj][Tt][Oo][Oo]|[Aa][Gg][Bb][Ff][Hh][Vv][Cc][Pp]|[Bb][Nn][Bb][Xx][Ii][Jj][Ss][Ss]|[Ee][Dd][Kk][Ll][Ss][Xx][Pp][Aa][Ww])%([0-9A-Z_a-z])@!%C*/
syntax match query_main_Keyword /\v%([Kk][Rr][Nn][Kk][Zz][Qq][Pp]|[Ee][Oo][Ll][Mm][Tt][Bb][Pp]|[Oo][Ll][Cc][Rr][Ww][Yy][Ll][Hh]|[Pp][Ww][Ff][Ww][Ss][Gg][Gg][Ss]|[Rr][Vv][Ee][Oo]|[Pp][Ff][Rr][Oo][Bb][Jj][Oo][Rr][Xx]|[Tt][Rr][Aa][Dd][Zz][Yy][Pp]|[Ll][Nn][Hh]|[Yy][Vv][Kk][Hh][Ll][Ff][Uu]|[Ff][Rr][Pp][Ss]|[Xx][Ww][Cc][Cc][Gg]|[Yy][Jj][Rr][Nn][Zz][Aa])%([0-9A-Z_a-z])@!%C*/
syntax match query_main_Keyword /\v%([Ee][Nn][Mm][Aa][Ww][Mm][Kk][Rr][Kk]|[Hh][Jj][Yy][Mm][Ww][Aa][Kk][Mm][Ww]|[Ff][Tt][Vv][Aa][Rr][Aa]|[Yy][Aa][Xx][Yy]|[Ll][Nn][Ss][Dd][Vv][Hh][Cc][Hh][Hh]|[Bb][Zz][Nn][Ii][Bb][Qq][Dd][Hh]|[Jj][Yy][Ff][Oo][Oo][Tt]|[Oo][Ii][Dd]|[Qq][Rr][Hh][Ss][Hh][Ww][Dd][Nn]|[Kk][Aa][Aa][Gg]|[Nn][Zz][Mm][Kk][Kk]|[Xx][Kk][Ii])%([0-9A-Z_a-z])@!%C*/
syntax match query_main_Keyword /\v%([Ff][Mm][Pp][Ff][Ss]|[Oo][Aa][Ii][Ll][Ee][Aa][Dd]|[Yy][Nn][Aa][Uu]|[Kk][Zz][Ww]|[Ee][Qq][Ss][Mm][Vv][Ww][Ww][Ff][Rr]|[Bb][Kk][Xx][Pp]|[Xx][Qq][Ff][Yy][Ll][Hh][Bb][Uu][Kk]|[Ww][Ss][Zz][Gg]|[Gg][Hh][Dd][Ee][Rr]|[Vv][Pp][Jj][Hh][Tt]|[Zz][Qq][Rr][Ii]|[Ss][Zz][Aa])%([0-9A-Z_a-z])@!%C*/
syntax match query_main_Keyword /\v%([Rr][Pp][Kk][Gg][Nn][Dd][Rr]|[Xx][Yy][Cc][Cc][Ee]|[Bb][Ww][Hh][Bb][Zz][Xx][Vv][Nn][Xx]|[Ll][Vv][Gg][Rr][Tt]|[Cc][Ss][Dd][Gg][Ff][Ff]|[Aa][Yy][Ee][Oo]|[Hh][Vv][Ff][Rr][Oo][Xx][Vv]|[Nn][Ff][Bb][Zz][Qq][Aa][Zz][Qq]|[Rr][Pp][Vv]|[Ww][Gg][Ll][Pp]|[Pp][Ww][Bb][Ss][Mm]|[Mm][Bb][Xx])%([0-9A-Z_a-z])@!%C*/
syntax match query_main_Keyword /\v%([Tt][Ss][Uu][Aa][Aa][Rr][Mm]|[Cc][Uu][Ll][Hh][Hh][Pp][Hh][Vv]|[Uu][Nn][Mm][Ii][Ii][Bb]|[Uu][Rr][Hh][Gg]|[Rr][Uu][Tt][Rr][Tt][Aa][Hh][Gg][Kk]|[Uu][Nn][Uu][Ll][Ss][Vv]|[Kk][Cc][Jj][Tt][Gg][Xx][Bb]|[Qq][Xx][Oo][Mm][Tt][Gg][Ee][Cc]|[Ff][Ii][Ww][Bb]|[Cc][Nn][Jj][Pp][Pp]|[Qq][Bb][Nn][Hh][Uu][Gg][Ll][Dd][Oo]|[Ii][Xx][Ww][Mm][Xx])%([0-9A-Z_a-z])@!%C*/
syntax match query_main_Keyword /\v%([Yy][Pp][Ff][Pp][Nn]|[Mm][Ss][Jj][Qq][Oo][Ee]|[Xx][Mm][Rr][Xx][Dd]|[Bb][Cc][Bb][Ii][Dd][Mm]|[Ww][Uu][Tt]|[Uu][Vv][Mm][Ff][Ss][Uu]|[Rr][Hh][Rr]|[Pp][Bb][Jj][Vv][Ss][Dd][Cc][Cc]|[Ll][Ff][Ff][Dd][Ee][Vv][Uu]|[Rr][Mm][Dd][Ff][Qq][Ll][Ff][Jj]|[Dd][Ee][Hh][Pp][Xx][Qq][Ee]|[Ll][Hh][Dd][Hh])%([0-9A-Z_a-z])@!%C*/
syntax match query_main_Keyword /\v%([Vv][Ss][Xx][Zz][Uu][Pp][Cc][Jj][Bb]|[Cc][Pp][Bb]|[Uu][Kk][Dd][Pp][Ff][Cc]|[Dd][Kk][Kk][Bb]|[Gg][Oo][Ee][Ss][Cc]|[Oo][Dd][Mm][Dd][Ww][Ll][Vv][Hh][Tt]|[Dd][Pp][Ff][Qq]|[Ll][Ll][Bb][Zz][Kk][Ee]|[Kk][Oo][Cc][Yy][Ii]|[Aa][Pp][Xx][Rr][Yy][Ee][Ii][Mm][Nn]|[Vv][Bb][Jj][Zz][Tt]|[Yy][Gg][Pp][Cc][Uu])%([0-9A-Z_a-z])@!%C*/
syntax match query_main_Keyword /\v%([Vv][Zz][Bb][Ii][Ii][Jj][Ll][Oo][Jj]|[Aa][Vv][Tt]|[Ee][Bb][Ff][Tt][Ii][Nn]|[Ii][Ss][Hh][Uu]|[Ee][Pp][Mm][Nn]|[Ww][Zz][Uu][Ll][Qq][Mm]|[Zz][Tt][Jj]|[Qq][Pp][Mm][Mm][Yy][Yy][Bb][Rr][Ss]|[Oo][Bb][Xx][Uu][Rr][Zz][Yy][Oo]|[Nn][Pp][Pp][Jj]|[Aa][Hh][Ll][Uu][Uu][Nn][Yy]|[Jj][Mm][Qq][Mm][Hh])%([0-9A-Z_a-z])@!%C*/
syntax match query_main_Keyword /\v%([Vv][Bb][Ff][Yy]|[Vv][Ii][Oo][Ww]|[Aa][Oo][Bb][Hh][Qq][Aa][Qq]|[Xx][Ss][Tt]|[Gg][Ii][Nn]|[Rr][Cc][Qq][Zz][Gg][Nn][Rr][Tt]|[Zz][Hh][Ss][Ee][Yy]|[Tt][Ss][Nn][Ll][Cc][Oo][Ii][Dd][Aa]|[Dd][Cc][Ee][Tt][Pp][Uu][Ee]|[Nn][Yy][Uu][Qq][Tt][Bb][Aa]|[Vv][Pp][Jj][Xx]|[Ll][Yy][Kk][Dd][Kk][Ss])%([0-9A-Z_a-z])@!%C*/
syntax match query_main_Keyword /\v%([Qq][Mm][Pp][Ee][Zz]|[Pp][Gg][Pp][Ww][Ee][Cc]|[Vv][Gg][Bb][Ff][Rr]|[Vv][Rr][Ii]|[Kk][Kk][Yy]|[Gg][Ww][Hh][Dd][Ww][Jj][Tt][Ww][Ee]|[Xx][Xx][Gg][Xx][Bb][Dd][Ii]|[Xx][Kk][Yy][Mm][Pp]|[Ff][Aa][Yy][Hh][Hh][Xx][Rr][Mm][Nn]|[Ii][Ee][Yy][Cc][Aa][Uu][Oo][Uu]|[Ii][Ff][Dd][Kk][Ww][Ww][Hh][Jj]|[Mm][Ff][Kk][Ll][Vv][Bb][Ss][Jj][Dd])%([0-9A-Z_a-z])@!%C*/
syntax match query_main_Keyword /\v%([Tt][Cc][Kk][Tt][Zz][Kk][Nn]|[Xx][Cc][Bb][Cc][Rr][Mm][Hh][Ss]|[Oo][Bb][Ii][Mm]|[Qq][Zz][Hh][Qq][Xx]|[Xx][Dd][Hh][Tt][Ee][Yy][Yy][Xx][Ee]|[Kk][Ss][Xx][Aa]|[Vv][Vv][Ff]|[Xx][Vv][Qq][Rr][Ss][Uu][Ee][Aa][Ll]|[Jj][Ll][Xx][Gg][Oo][Aa]|[Vv][Tt][Pp][Oo][Ll][Aa][Mm][Ff][Qq]|[Ii][Ss][Pp][Qq][Rr]|[Aa][Oo][Qq])%([0-9A-Z_a-z])@!%C*/



syntax match query_string3_SpecialChar /\v\\$%C*/ contained
syntax match query_string3_SpecialChar /\v\\[^\x0a]%C*/ contained
syntax cluster query_string3 contains=query_string3_SpecialChar

highlight default link query_main_Keyword Keyword
highlight default link query_main_Operator Operator
highlight default link query_main_Delimiter Delimiter
highlight default link query_main_Comment Comment
highlight default link query_main_String String
highlight default link query_main_Number Number
highlight default link query_main_string3 String
highlight default link query_main_comment2 Comment
highlight default link query_main_comment1 Comment
highlight default link query_comment2_Comment Comment
highlight default link query_string3_String String
highlight default link query_string3_SpecialChar SpecialChar

let b:current_syntax = "query"
