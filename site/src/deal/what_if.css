.alert { max-width: none }
