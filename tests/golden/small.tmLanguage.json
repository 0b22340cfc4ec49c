{
  "information_for_contributors": [
    "Generated from a description of Small's tokens. The order of the rules matters."
  ],
  "name": "Small",
  "scopeName": "source.small",
  "fileTypes": [
    "sm"
  ],
  "patterns": [
    {
      "include": "#main"
    }
  ],
  "repository": {
    "main": {
      "patterns": [
        {
          "match": "(?:if|in)(?![0-9A-Z_a-z])",
          "name": "keyword.control.small"
        },
        {
          "match": "(?:<=|<)",
          "name": "keyword.operator.small"
        },
        {
          "begin": "'",
          "beginCaptures": {
            "0": {
              "name": "string.quoted.small"
            }
          },
          "end": "((?!'')')|(\\n)",
          "endCaptures": {
            "1": {
              "name": "string.quoted.small"
            },
            "2": {}
          },
          "contentName": "string.quoted.small",
          "patterns": [
            {
              "include": "#string1"
            }
          ]
        },
        {
          "match": "[A-Z_a-z][0-9A-Z_a-z]*"
        }
      ]
    },
    "string1": {
      "patterns": [
        {
          "match": "''",
          "name": "constant.character.escape.small"
        },
        {
          "match": "\\\\[^\\x0a]",
          "name": "constant.character.escape.small"
        },
        {
          "match": "\\\\\\n",
          "name": "constant.character.escape.small"
        }
      ]
    }
  }
}
